.chooser { width: min(36rem, 94vw); max-width: none; }
.chooser header { display: flex; align-items: center; justify-content: space-between; gap: 1rem; }

ul { display: grid; gap: 0.5rem; margin: 1rem 0 0; padding: 0; list-style: none; }
li { margin: 0; }

li button { display: grid; grid-template-columns: 1fr; gap: 0.2rem; width: 100%; padding: 0.6rem 0.8rem; border: 1px solid var(--line); border-radius: var(--radius); text-align: start; white-space: normal; }
li button:hover { border-color: var(--quiet); }
li button[aria-current="true"] { border-color: var(--gold); background: #2a4c62; box-shadow: inset 0 0 0 1px var(--gold); }

strong { font-family: var(--font-heading); font-size: 1.15rem; color: var(--bone); }

.about { display: flex; flex-wrap: wrap; justify-content: space-between; gap: 0.3rem 1rem; }
.own-rules { flex: 1 0 100%; color: var(--quiet); }
.standing { color: var(--sand); }
.best { display: flex; align-items: center; gap: 0.3rem; color: var(--quiet); }
.won { font-weight: 700; color: var(--gold); }
.won :global(svg) { fill: currentColor; }
