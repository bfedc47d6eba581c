#hint { min-height: 1.5rem; margin: 0; padding-inline: 0.2rem; color: var(--bone); }
#hint.refused { color: var(--caution); }

.toolbar, .tools { display: flex; flex-wrap: wrap; gap: 0.45rem; }
.toolbar { container-type: inline-size; }
.toolbar button { height: 3.2rem; }

.seasons { flex: 1 0 12.7rem; display: flex; gap: 0.45rem; }
.wait { flex: none; width: 4.5rem; padding: 0; border-color: var(--line); background: var(--panel); line-height: 1.2; white-space: normal; }

/* It has no room for a spinner, and End season shows one. */
.wait::before { display: none; }

/* Its width doesn't depend on its words, so the button stays put when a warning comes or goes. */
.seasons > .primary { flex: 1 0 7.75rem; flex-direction: column; gap: 0.1rem; min-width: 0; padding: 0; font-size: 1.05rem; font-weight: 700; }
.toll { padding: 0.1rem 0.35rem; border-radius: 1rem; background: var(--alarm); font-size: 0.72rem; font-weight: 600; color: #fff; }

.tools button { gap: 0.55rem; padding-inline: 0.8rem; border-color: var(--line); background: var(--panel); text-align: start; }
.tools button :global(svg) { width: 1.4rem; height: 1.4rem; }
.tools small { display: block; font-size: 0.78rem; font-weight: 400; color: var(--gold); }
.tools .too-dear small { color: var(--caution); }
.tools button:hover, .wait:enabled:hover { border-color: var(--quiet); }
.tools [aria-pressed="true"] { border-color: var(--gold); background: #2a4c62; box-shadow: inset 0 0 0 1px var(--gold); }

/* Under a small picture the buttons close up, so that they still fit in one row. */
@container (44rem < width < 52rem) {
  .tools { gap: 0.3rem; }
  .tools button { gap: 0.35rem; padding-inline: 0.45rem; }
}

@media (max-width: 44rem) {
  .tools { flex: 1 0 100%; flex-wrap: nowrap; gap: 0.3rem; }
  .tools button { flex: 1; flex-direction: column; gap: 0.1rem; min-width: 0; height: 4.4rem; padding: 0; text-align: center; }
  #hint { min-height: 2.7rem; }
}

/* Large text mustn't make the page wider than the window, or the alarm could be scrolled off it. */
@media (width < 20rem) {
  .tools { flex-wrap: wrap; }
  .tools button { flex-basis: 3.5rem; }
  .seasons { flex-shrink: 1; min-width: 0; }
  .seasons > .primary { flex-shrink: 1; }
}
