@import "stet/look";

@palette { color: #ffc94d; gray: cool }

:root { color-scheme: dark; }
html, body { height: 100%; margin: 0; background: #090c14; }
main { display: flex; flex-direction: column; height: 100dvh; }

/* The stage is the largest box of the hall's shape that fits. --unit is one of the hall's units. */
.window { flex: 1; min-height: 0; container-type: size; display: flex; overflow: hidden; }
.stage {
  --unit: min(100cqw / 192, 100cqh / 100);
  position: relative;
  flex: none;
  margin: auto;
  width: calc(192 * var(--unit));
  height: calc(100 * var(--unit));
  user-select: none;
}
canvas { display: block; width: 100%; height: 100%; border-radius: 10px; }
.notice {
  position: absolute; top: 5%; left: 50%; translate: -50%; margin: 0; padding: 0.4em 1em;
  border-radius: 1em; background: #000c; text-align: center; pointer-events: none;
}

/* picture/paint.stet gives the scraps the same colors. */
.material-paper { --material: #ffe6a3; }
.material-plastic { --material: #ff4f9e; }
.material-glass { --material: #2fe08a; }
.material-steel { --material: #ff7a2e; }
.material-aluminum { --material: #58b8ff; }

.gauge {
  position: absolute; top: 83.6%; translate: -50%; width: calc(23 * var(--unit));
  display: grid; grid-template-columns: 1fr auto; align-items: center; gap: 0.1em 0.5em;
  font-size: calc(1.75 * var(--unit)); line-height: 1.15; font-variant-numeric: tabular-nums;
  white-space: nowrap; text-shadow: 0 0 0.3em black, 0 0 0.3em black; pointer-events: none;
  --verdict: #8df0b0;
}
.gauge.dirty { --verdict: #ff6b6b; }
.gauge b { color: var(--material); font-size: 1.1em; }
.gauge .reading { color: var(--verdict); text-align: right; }
.gauge .bar { position: relative; height: 0.35em; border-radius: 0.2em; background: #ffffff22; }
.gauge .bar i { display: block; height: 100%; border-radius: inherit; background: var(--verdict); transition: width 0.25s; }
.gauge .bar::after { content: ""; position: absolute; inset: -0.2em auto -0.2em 25%; border-left: 1px solid white; }
.gauge .shipped { min-width: 6.3em; color: #8b94a7; font-size: 0.9em; text-align: right; }
.gauge .shipped.some { color: white; }
