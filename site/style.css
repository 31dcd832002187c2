@import "stet/look";

@palette { color: #ffc94d; gray: cool }

:root { color-scheme: dark; }
html, body { height: 100%; margin: 0; background: #090c14; }
main { display: flex; flex-direction: column; height: 100dvh; }

/* The stage is the largest box of the hall's shape that fits. --unit is one of the hall's units. */
.window { flex: 1; min-height: 0; container-type: size; display: flex; overflow: hidden; }
.stage {
  --unit: min(100cqw / 192, 100cqh / 100);
  position: relative;
  flex: none;
  margin: auto;
  width: calc(192 * var(--unit));
  height: calc(100 * var(--unit));
  user-select: none;
}
canvas { display: block; width: 100%; height: 100%; border-radius: 10px; }
.notice {
  position: absolute; top: 5%; left: 50%; translate: -50%; margin: 0; padding: 0.4em 1em;
  border-radius: 1em; background: #000c; text-align: center; pointer-events: none;
}

/* picture/paint.stet gives the scraps the same colors. */
.material-paper { --material: #ffe6a3; }
.material-plastic { --material: #ff4f9e; }
.material-glass { --material: #2fe08a; }
.material-steel { --material: #ff7a2e; }
.material-aluminum { --material: #58b8ff; }

.gauge {
  position: absolute; top: 83.6%; translate: -50%; width: calc(23 * var(--unit));
  display: grid; grid-template-columns: 1fr auto; align-items: center; gap: 0.1em 0.5em;
  font-size: calc(1.75 * var(--unit)); line-height: 1.15; font-variant-numeric: tabular-nums;
  white-space: nowrap; text-shadow: 0 0 0.3em black, 0 0 0.3em black; pointer-events: none;
  --verdict: #8df0b0;
}
.gauge.dirty { --verdict: #ff6b6b; }
.gauge b { color: var(--material); font-size: 1.1em; }
.gauge .reading { color: var(--verdict); text-align: right; }
.gauge .bar { position: relative; height: 0.35em; border-radius: 0.2em; background: #ffffff22; }
.gauge .bar i { display: block; height: 100%; border-radius: inherit; background: var(--verdict); transition: width 0.25s; }
.gauge .bar::after { content: ""; position: absolute; inset: -0.2em auto -0.2em 25%; border-left: 1px solid white; }
.gauge .shipped { min-width: 6.3em; color: #8b94a7; font-size: 0.9em; text-align: right; }
.gauge .shipped.some { color: white; }
.verdict {
  position: absolute; top: calc(-15.5 * var(--unit)); left: 50%; translate: -50%; padding: 0.25em 0.8em;
  border-radius: 1em; background: #157a3c; color: white; font-weight: 600; text-shadow: none;
  box-shadow: 0 0.1em 0.6em black; animation: stamp 0.2s ease-out;
}
.verdict.refused { background: #c81e28; }
@keyframes stamp { from { scale: 1.5; opacity: 0; } }

.handle, .knob { position: absolute; translate: -50% -50%; border-radius: 50%; cursor: grab; touch-action: none; }
.handle:active, .knob:active { cursor: grabbing; }
.handle { width: calc(9 * var(--unit)); height: calc(9 * var(--unit)); min-height: 0; padding: 0; background: none; transition: box-shadow 0.15s; }
.handle:hover { box-shadow: 0 0 0 2px #fff6; }
.handle[aria-pressed="true"] { box-shadow: 0 0 0 2px #fffd; }
.knob { box-sizing: content-box; width: 16px; height: 16px; border: 10px solid transparent; background: white padding-box; filter: drop-shadow(0 0 3px black); }
.tether { position: absolute; inset: 0; width: 100%; height: 100%; pointer-events: none; stroke: #fffb; stroke-width: 0.25; stroke-dasharray: 0.6 0.6; }

.bench { display: flex; flex-wrap: wrap; align-items: center; gap: 0.5rem 1.5rem; padding: 0.6rem 1rem; }
.tray { display: flex; gap: 0.4rem; }
.spare { cursor: grab; touch-action: none; }
.spare svg { color: var(--kind); }
.spare small { min-width: 1.5em; border-radius: 1em; background: #ffffff1c; color: inherit; }
.kind-jet { --kind: #59d3da; }
.kind-magnet { --kind: #ff5a5f; }
.kind-rotor { --kind: #ad85ff; }
.kind-divider { --kind: #ffc94d; }
.hint, .settings { flex: 1 1 18rem; min-width: 0; min-height: 2.5rem; margin: 0; display: flex; align-items: center; gap: 1rem; }
.hint { color: var(--muted-foreground); }
.settings label { display: flex; flex: 0 1 15rem; min-width: 0; align-items: center; gap: 0.5rem; }
.settings input { min-width: 0; flex: 1; }

.masthead { display: flex; flex-wrap: wrap; align-items: center; gap: 0.2rem 1.5rem; padding: 0.4rem 1rem 0; }
.masthead h1 { margin: 0; font-size: 1.15rem; white-space: nowrap; }
.masthead [role="tablist"] { flex: 1 1 auto; min-width: 0; margin: 0; border: 0; box-shadow: none; }
.done { display: inline-flex; color: #8df0b0; }
.brief { margin: 0; padding: 0.35rem 1rem 0.5rem; }
.brief span { color: var(--muted-foreground); }
.toasts { --toasts-inset: auto 1rem 4rem auto; }

dialog.scales { width: min(58rem, 94vw); max-width: none; }
dialog.scales::backdrop { backdrop-filter: none; }
.scales b { color: var(--material); }

.specimen {
  position: absolute; top: 3%; right: 10.5%; width: 14em; padding: 0.6em 0.8em; border-radius: 0.6em;
  background: #05070cc0; font-size: max(11px, 1.8 * var(--unit)); line-height: 1.3; pointer-events: none;
}
.specimen p { margin: 0 0 0.3em; }
.specimen b { color: var(--material); }
.specimen label { display: flex; justify-content: space-between; align-items: center; font: inherit; color: var(--muted-foreground); }
.specimen meter { width: 6em; }
