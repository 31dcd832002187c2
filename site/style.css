@import "stet/look";

@palette { color: #ffc94d; gray: cool }

:root { color-scheme: dark; }
html, body { height: 100%; margin: 0; background: #090c14; }
main { display: grid; grid-template: auto auto minmax(0, 1fr) auto / minmax(0, 1fr); height: 100dvh; }

/* picture/paint.stet gives the scraps the same colors. */
.material-paper { --material: #ffe6a3; }
.material-plastic { --material: #ff4f9e; }
.material-glass { --material: #2fe08a; }
.material-steel { --material: #ff7a2e; }
.material-aluminum { --material: #58b8ff; }

.kind-jet { --kind: #59d3da; }
.kind-magnet { --kind: #ff5a5f; }
.kind-rotor { --kind: #ad85ff; }
.kind-divider { --kind: #ffc94d; }

/* Above the picture */

.masthead { display: flex; align-items: center; gap: 0.2rem 1.5rem; padding: 0.4rem 1rem 0; }
.masthead h1 { margin: 0; font-size: 1.15rem; white-space: nowrap; }
.masthead [role="tablist"] { flex: 1; min-width: 0; margin: 0; border: 0; box-shadow: none; }
.masthead .row { flex-wrap: nowrap; --gap: 0.2rem; }
.done { display: inline-flex; color: #8df0b0; }
.brief { margin: 0; padding: 0.35rem 1rem 0.5rem; }
.brief span { color: var(--muted-foreground); }

/* The stage is the largest box of the hall's shape that fits. --unit is one of the hall's units. */

.panel { display: grid; grid: minmax(0, 1fr) / minmax(0, 1fr); margin: 0; padding: 0; container: panel / size; }
.window { grid-area: 1 / 1; display: flex; height: 100%; overflow: auto hidden; container-type: size; }
.stage {
  --unit: min(100cqw / 192, 100cqh / 100);
  position: relative; flex: none; margin: auto; overflow: clip; user-select: none;
  width: calc(192 * var(--unit)); height: calc(100 * var(--unit));
}
canvas { display: block; width: 100%; height: 100%; border-radius: 10px; }
.notice {
  position: absolute; top: 5%; left: 50%; translate: -50%; margin: 0; padding: 0.4em 1em;
  border-radius: 1em; background: #000c; text-align: center; pointer-events: none;
}
.trial-status { grid-area: 1 / 1; place-self: end center; z-index: 1; pointer-events: none; }
.trial-status p {
  display: flex; align-items: center; margin: 0; padding: 0.1em 0.8em; border-radius: 1em; background: #000d;
  color: #ffc94d; font-size: 0.85rem; font-weight: 600; font-variant-numeric: tabular-nums;
}
.trial-status button { flex: none; height: 1.5rem; min-height: 0; margin-right: -0.8em; pointer-events: auto; }

.gauge {
  --verdict: #8df0b0;
  position: absolute; top: 83.6%; translate: -50%; width: calc(23 * var(--unit));
  display: grid; grid-template-columns: 1fr auto; align-items: center; gap: 0.1em 0.5em;
  font-size: calc(1.75 * var(--unit)); line-height: 1.15; font-variant-numeric: tabular-nums;
  white-space: nowrap; text-shadow: 0 0 0.3em black, 0 0 0.3em black; pointer-events: none;
}
.gauge.dirty { --verdict: #ff6b6b; }
.gauge b { color: var(--material); font-size: 1.1em; }
.gauge .reading { color: var(--verdict); text-align: right; }
.gauge .foreign { grid-area: 2 / 2; color: var(--verdict); font-size: 0.9em; text-align: right; }
.gauge .bar { grid-area: 3 / span 2; position: relative; height: 0.35em; border-radius: 0.2em; background: #fff2; }
.gauge .bar i { display: block; height: 100%; background: var(--verdict); transition: width 0.25s; }
.gauge .bar::after { content: ""; position: absolute; inset: -0.2em auto -0.2em 25%; border-left: 1px solid; }
.gauge .shipped { grid-area: 2 / 1; color: #8b94a7; font-size: 0.9em; }
.gauge .shipped.some { color: white; }

.verdict {
  position: absolute; top: calc(-15.5 * var(--unit)); left: 50%; translate: -50%;
  width: max-content; max-width: 11.5em; white-space: normal; text-align: center; text-wrap: balance;
  padding: 0.25em 0.8em; border-radius: 1em; background: #157a3c; box-shadow: 0 0.1em 0.6em black;
  color: white; font-weight: 600; text-shadow: none; animation: stamp 0.2s ease-out;
}
.verdict.refused { background: #c81e28; }
@keyframes stamp { from { scale: 1.5; opacity: 0; } }

.handle, .knob { position: absolute; translate: -50% -50%; border-radius: 50%; cursor: grab; touch-action: none; }
.handle:active, .knob:active { cursor: grabbing; }
.handle { width: calc(9 * var(--unit)); height: calc(9 * var(--unit)); min-height: 0; padding: 0; background: none; }
.handle:hover { box-shadow: 0 0 0 2px #fff6; }
.handle[aria-pressed="true"] { box-shadow: 0 0 0 2px #fffd; }
.knob {
  box-sizing: content-box; width: 14px; height: 14px; border: 9px solid transparent;
  background: white padding-box; filter: drop-shadow(0 0 3px black);
}
.tether {
  position: absolute; inset: 0; width: 100%; height: 100%; pointer-events: none;
  stroke: #fffb; stroke-width: 0.25; stroke-dasharray: 0.6 0.6;
}

.specimen {
  position: absolute; top: 3%; right: 10.5%; width: 14em; padding: 0.6em 0.8em;
  border-radius: 0.6em; background: #05070cc0; pointer-events: none;
  font-size: max(11px, 1.8 * var(--unit)); line-height: 1.3;
}
.specimen p { margin: 0 0 0.3em; }
.specimen b, .scales b { color: var(--material); }
.specimen label {
  display: flex; justify-content: space-between; align-items: center;
  font: inherit; color: var(--muted-foreground);
}
.specimen meter { width: 6em; }

/* The readouts stand beside the hall, or under it on an upright screen, and never cover it. */

.panel:has(.readouts) { grid-template-columns: minmax(0, 1fr) min(27rem, 55%); }
.readouts { display: flex; flex-direction: column; gap: 0.4rem; min-height: 0; padding-inline: 0.6rem; container-type: inline-size; }
.readouts section { padding: 0.4em 0.6em; border-radius: 10px; background: #141927; font-size: clamp(0.62rem, 2.9cqw, 0.85rem); }
.readouts h2 { margin: 0; font-size: 1.2em; }
.readouts h2 small { color: var(--muted-foreground); font-size: 0.85em; font-weight: normal; }

.result { min-height: 0; overflow-y: auto; }
.result header { display: flex; align-items: center; gap: 0.8em; }
.result header button { margin-left: auto; }
.result p { margin: 0 0 0.2em; font-size: 1.1em; line-height: 1.3; }
.result .stars { font-size: 1.4em; }
.stars, .stars i { display: inline-flex; color: #8b94a7; }
[role="tab"] .stars { font-size: 0.7em; }
.stars svg { width: 1em; height: 1em; }
.stars .earned svg { color: #ffc94d; fill: currentColor; }

/* Where Streams would crowd a result out, the result goes first, and the two scroll together. Under
   the hall, they have only part of the panel's height. */
@container panel (height < 17rem) {
  .readouts:has(.result) { overflow: hidden auto; }
  .result { order: -1; flex: none; }
}

@media (orientation: portrait) {
  @container panel (height < 29rem) {
    .readouts:has(.result) { overflow: hidden auto; }
    .result { order: -1; flex: none; }
  }
}

.stream-table { border: 0; background: none; }
.stream-table table { width: 100%; min-width: 0 !important; table-layout: auto; font-size: inherit; }
.stream-table tr { position: relative; height: auto; background: none; }
.stream-table :is(th, td) {
  position: static; width: 3.2em !important; height: auto; padding: 0.15em 0 0.65em 0.4em; border: 0;
  background: none; box-shadow: none; font-size: inherit; line-height: 1.2;
}
.stream-table :is(th, td):first-child { padding-left: 0; }
.stream-table :is(th, td):last-child { position: sticky; right: 0; background: #141927; }
.stream-table th { padding-bottom: 0.2em; vertical-align: bottom; }
.stream-table th, .stream-table th * { white-space: normal; }
.stream-table b { color: var(--material); }
.shares { position: absolute; inset: auto 0 0.2em; z-index: 1; display: flex; height: 0.35em; background: #fff1; }
.shares i { background: var(--material); }
.round-again { --material: #8b94a7; }

/* Below the picture. The hint and the settings are one height, so that a drag doesn't move the stage. */

.bench { display: grid; grid-template-columns: minmax(0, 1fr) auto; align-items: center; gap: 0.2rem 1.2rem; padding: 0.5rem 1rem; }
.bench .row { grid-area: 1 / 2; justify-content: end; --gap: 0; }
.bench .measures { grid-row: 2; --gap: 0.3rem; }
.measures [aria-pressed="true"] { color: #ffc94d; }
.tray { display: flex; gap: 0.4rem; }
.spare { cursor: grab; touch-action: none; }
.spare svg { color: var(--kind); }
.spare small { min-width: 1.5em; border-radius: 1em; background: #ffffff1c; color: inherit; }
.hint, .settings { min-width: 0; height: 2.5rem; margin: 0; display: flex; align-items: center; gap: 1rem; }
.hint { color: var(--muted-foreground); line-height: 1.2; }
.settings label { display: flex; flex: 0 1 15rem; min-width: 0; align-items: center; gap: 0.5rem; }
.settings input { min-width: 0; flex: 1; }

.toasts { --toasts-inset: auto 1rem 6.5rem auto; }
dialog.scales { width: min(58rem, 94vw); max-width: none; }

@media (width < 69rem) {
  .trial-status { justify-self: start; }
  .bench .row button:not(.icon) { padding-inline: 0.5rem; }
}

@media (width < 24.3rem), (46rem <= width < 52rem) {
  .bench .row.measures button:not(.icon) { padding-inline: 0.35rem; font-size: 0.8rem; }
}

@media (width < 60rem) {
  .spare { flex: 1; gap: 0.25rem; padding-inline: 0.2rem; font-size: 0.8rem; }
}

@media (width < 46rem) {
  .bench { display: flex; flex-direction: column; align-items: stretch; }
  .bench .row { justify-content: start; }
  .bench .row button { font-size: 0.875rem; }

  /* The bench is taller here, so a toast would cover the tray. */
  .toasts { --toasts-inset: 7.5rem 0.6rem auto auto; }
}

@media (orientation: portrait) {
  .panel:has(.readouts) { grid-template: minmax(0, 1fr) fit-content(65%) / minmax(0, 1fr); }
  .readouts { padding-top: 0.3rem; }
}

/* On an upright phone the hall would be tiny, so it's larger and scrolls sideways. */
@media (width < 40rem) {
  .masthead { flex-wrap: wrap; justify-content: space-between; gap: 0; padding-inline: 0.6rem; }
  .masthead h1 { font-size: 0.9rem; }
  .masthead .segmented button { padding-inline: 0.45rem; }
  .masthead [role="tablist"] { order: 1; flex-basis: 100%; gap: 0.8rem; }
  .brief, .bench { padding-inline: 0.6rem; }
  .stage { --unit: min(max(100cqw / 192, 4.4px), 100cqh / 100); }
  .specimen { right: auto; left: 42%; }

  /* The brief gives its room to the readouts. */
  main:has(.readouts) .brief { height: 0; padding-block: 0.3rem 0; visibility: hidden; }
}

@media (width < 24.3rem) {
  .spare svg { display: none; }
  .readouts { padding-inline: 0; }
}

/* On a phone that's on its side, the bench stands beside the hall. */
@media (height < 30rem) and (orientation: landscape) {
  main { grid-template: auto auto minmax(0, 1fr) / minmax(0, 1fr) 15rem; }
  .masthead, .brief { grid-column: 1 / -1; }
  .brief { padding-block: 0.2rem; font-size: 0.8rem; }
  .panel:has(.readouts) .stage { --unit: 1cqh; }
  .readouts { padding-inline: 0.2rem 0; }
  .bench { display: flex; flex-direction: column; align-items: stretch; padding: 0 0.6rem; overflow-y: auto; }
  .bench .row { justify-content: start; }
  .bench :is(button, input) { height: 2rem; min-height: 0; font-size: 0.8rem; }
  .tray { display: grid; grid-template-columns: 1fr 1fr; }
  .spare { padding-inline: 0.2rem; }
  .hint, .settings { flex: none; flex-wrap: wrap; gap: 0; height: auto; font-size: 0.8rem; }
  .settings label { flex-basis: 10.5rem; }
  .toasts { --toasts-inset: auto 0.6rem 0.3rem auto; }
}
