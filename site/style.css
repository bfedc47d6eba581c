@import "stet/look";

@palette { color: #f2b544; gray: cool }

:root {
  --font-heading: "Iowan Old Style", "Palatino Linotype", Palatino, Georgia, serif;
  --radius: 10px;
  --deep: #0f2230;
  --panel: #173244;
  --line: #2b4a5f;
  --bone: #fff3d2;
  --sand: #f2dca4;
  --gold: #f2b544;
  --alarm: #b32f23;  /* Behind any words that say a building will fall. */
  --caution: #ff8f7d;  /* For words about something that's refused, or in short supply. */
  --velvet: radial-gradient(#55262b, #2c151b);
  --quiet: #a5bccb;
}

dialog { border-color: var(--line); background: var(--panel); }
dialog button:not(.primary, .danger) { border-color: var(--line); background: var(--deep); }
dialog h2 { font-family: var(--font-heading); font-size: 1.5rem; color: var(--bone); }

body { background: var(--deep); }

/* The picture is as large as it can be while the controls below it stay in the window. */
.game {
  --stage-width: max(47rem, (100dvh - 14.6rem) * 1000 / 560);
  position: relative;
  display: grid;
  grid-template-columns: minmax(0, var(--stage-width)) clamp(19rem, 21vw, 26rem);
  justify-content: center;
  align-content: start;
  gap: 0.6rem 0.9rem;
  min-height: 100dvh;
  padding: 0.6rem 1rem;
  background: var(--deep);
}

.masthead { grid-column: 1 / -1; display: flex; flex-wrap: wrap; align-items: center; gap: 0.3rem 1.2rem; }
.masthead > p { margin: 0; }
.masthead h1 { margin-inline-end: auto; margin-block: 0; font-size: 1.6rem; color: var(--bone); }
.masthead small { margin-inline-start: 0.3rem; color: var(--quiet); }

.place { display: flex; align-items: center; gap: 0.4rem; }
#coast-name { margin: 0; font-family: var(--font-heading); font-size: 1.15rem; font-weight: 700; color: var(--sand); }

#coins { display: flex; align-items: center; gap: 0.4rem; font-size: 1.15rem; font-weight: 700; color: var(--gold); }

main { display: grid; grid-template-columns: minmax(0, 1fr); align-content: start; gap: 0.55rem; }

#stage { overflow-x: auto; border-radius: var(--radius); background: var(--panel); }

#stage > * { min-width: 47rem; }

.swipe { display: none; text-align: end; color: var(--quiet); }

#coast { display: block; cursor: pointer; outline-offset: -3px; width: 100%; aspect-ratio: 1000 / 560; }

@media (max-width: 76rem) {
  .masthead { column-gap: 0.6rem; }
}

/* On a narrow screen the cards go under the picture, which scrolls sideways if it has to. */
@media (max-width: 70rem) {
  .game { grid-template-columns: minmax(0, 1fr); padding-inline: 0.5rem; }
  .masthead h1 { flex: 1 0 calc(100% - 17rem); }
  .masthead #date { flex: 1 0 11rem; }
}

@media (max-width: 44rem) {
  .masthead { justify-content: space-between; column-gap: 0.4rem; }
  .masthead h1 { flex: 1 0 100%; font-size: 1.4rem; }
  .place { flex: 1 0 100%; justify-content: space-between; }
  .masthead #date { flex: 1; }
  .masthead #date small { display: block; margin: 0; }
  .masthead .words { position: absolute; width: 1px; overflow: hidden; clip-path: inset(50%); }
  .swipe { display: block; }
}
