.help { width: min(52rem, 94vw); max-width: none; }
.help header { display: flex; align-items: center; justify-content: space-between; }

.aim { margin-block-end: 1.2rem; font-size: 1.05rem; color: var(--bone); }

.rules { display: grid; grid-template-columns: repeat(auto-fit, minmax(min(19rem, 100%), 1fr)); gap: 1rem 2rem; }

h3 { margin-block-end: 0.2rem; font-size: 1.1rem; color: var(--gold); }
.rules p, .rules h3 { margin-block-start: 0; }
.help > h3 + p { margin-block-start: 0; }

.keys { display: block; columns: 10rem; column-gap: 2rem; }
.keys :global(div) { break-inside: avoid; border-color: var(--line); }
