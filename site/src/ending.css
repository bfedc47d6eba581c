.finale { width: min(46rem, 94vw); max-width: none; text-align: center; }
.finale h2 { font-size: 2rem; }
.finale footer { display: flex; flex-wrap: wrap; justify-content: center; gap: 0.6rem; }
.finale p { font-size: 1.05rem; }

.plinth { padding: 1rem; border-radius: 8px; background: var(--velvet); }

ul { display: grid; grid-template-columns: repeat(3, 1fr); padding: 0; list-style: none; }
li { display: grid; justify-items: center; align-content: start; gap: 0.3rem; margin: 0; color: var(--quiet); }
li :global(svg) { width: 2.4rem; height: 2.4rem; }
.earned { color: var(--gold); }
.earned :global(svg) { fill: currentColor; }
