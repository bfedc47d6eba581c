.gauges { display: grid; grid-template-columns: repeat(10, minmax(0, 1fr)); margin: 0; padding: 0; list-style: none; }

li { display: grid; grid-template-rows: auto auto 1.1rem; gap: 0.15rem; margin: 0; padding: 0.35rem 0.25rem 0.4rem; text-align: center; white-space: nowrap; line-height: 1.2; }
li + li { border-inline-start: 1px solid var(--line); }
li.pointed { background: #2a4c62; }

strong { font-size: 0.78rem; font-weight: 600; color: var(--quiet); }

.figures { position: relative; display: flex; justify-content: space-evenly; font-variant-numeric: tabular-nums; }
.sand { color: var(--sand); }
.thin { color: var(--caution); }
.buried { display: flex; align-items: center; gap: 0.15rem; color: var(--bone); }
.buried :global(svg) { width: 0.85rem; height: 0.85rem; }
.dug-out { opacity: 0.45; }

.fate { padding: 0.1rem 0; border-radius: 1rem; font-size: 0.72rem; color: var(--quiet); }
[data-fate="shielded"] { color: #8fd6a8; }
[data-fate="cut"] { background: var(--gold); font-weight: 700; color: #2b1d00; }
[data-fate^="falls"] { background: #c9372a; font-weight: 700; color: #fff; }
[data-fate="falls_and_cut"] { box-shadow: inset 0 0 0 2px var(--gold); }
