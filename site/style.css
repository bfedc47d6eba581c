@import "stet/look";

@palette { color: #f2b544; gray: cool }

:root {
  --font-heading: "Iowan Old Style", "Palatino Linotype", Palatino, Georgia, serif;
  --radius: 10px;
  --deep: #0f2230;
  --panel: #173244;
  --line: #2b4a5f;
  --bone: #fff3d2;
  --sand: #f2dca4;
  --gold: #f2b544;
  --alarm: #ff8f7d;
  --velvet: radial-gradient(#55262b, #2c151b);
  --quiet: #a5bccb;
}

dialog { border-color: var(--line); background: var(--panel); }
dialog h2 { font-family: var(--font-heading); font-size: 1.5rem; color: var(--bone); }

body { background: var(--deep); }

/* The picture is as large as it can be while the controls below it stay in the window. */
.game {
  --stage-width: max(47rem, (100dvh - 14.6rem) * 1000 / 560);
  display: grid;
  grid-template-columns: minmax(0, var(--stage-width)) 19rem;
  justify-content: center;
  align-content: start;
  gap: 0.6rem 0.9rem;
  min-height: 100dvh;
  padding: 0.6rem 1rem;
  background: var(--deep);
}

.masthead { grid-column: 1 / -1; display: flex; flex-wrap: wrap; align-items: center; gap: 0.3rem 1.2rem; }
.masthead p { margin: 0; }
.masthead h1 { margin-inline-end: auto; margin-block: 0; font-size: 1.6rem; color: var(--bone); }
.masthead small { margin-inline-start: 0.3rem; color: var(--quiet); }

#coins { display: flex; align-items: center; gap: 0.4rem; font-size: 1.15rem; font-weight: 700; color: var(--gold); }

main { display: grid; grid-template-columns: minmax(0, 1fr); align-content: start; gap: 0.55rem; }

.stage { overflow-x: auto; border-radius: var(--radius); background: var(--panel); }

.stage > * { min-width: 47rem; }

#coast { display: block; cursor: pointer; outline-offset: -3px; width: 100%; aspect-ratio: 1000 / 560; }
