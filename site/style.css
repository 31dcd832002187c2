@import "stet/look";

@palette { color: #ffc94d; gray: cool }

:root { color-scheme: dark; }
html, body { height: 100%; margin: 0; background: #090c14; }
main { display: flex; flex-direction: column; height: 100dvh; }

/* The stage is the largest box of the hall's shape that fits. --unit is one of the hall's units. */
.window { flex: 1; min-height: 0; container-type: size; display: flex; overflow: hidden; }
.stage {
  --unit: min(100cqw / 192, 100cqh / 100);
  position: relative;
  flex: none;
  margin: auto;
  width: calc(192 * var(--unit));
  height: calc(100 * var(--unit));
  user-select: none;
}
canvas { display: block; width: 100%; height: 100%; border-radius: 10px; }
.no-gpu { position: absolute; inset: 40% 0 auto; text-align: center; }
