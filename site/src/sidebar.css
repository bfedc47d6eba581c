aside { display: grid; align-content: start; gap: 0.55rem; }

section { display: grid; gap: 0.4rem; padding: 0.6rem 0.75rem; border-radius: var(--radius); background: var(--panel); }

h2 { display: flex; justify-content: space-between; margin: 0; font-size: 1.05rem; color: var(--bone); }
h2 span { font-family: var(--font-sans); font-size: 0.95rem; color: var(--gold); }

p { margin: 0; font-size: 0.8rem; color: var(--quiet); }

dl { display: grid; gap: 0.05rem; margin: 0; }
dl div { display: flex; justify-content: space-between; }
dt { font-size: inherit; font-weight: 400; color: var(--quiet); }
dd { margin: 0; font-weight: 700; font-variant-numeric: tabular-nums; }
.short dt, .short dd { color: var(--caution); }

#almanac ol { display: grid; grid-template-columns: repeat(4, 1fr); gap: 0.25rem; margin: 0; padding: 0; list-style: none; }
#almanac li { display: grid; justify-items: center; gap: 0.1rem; margin: 0; padding: 0.3rem 0; border-radius: 8px; font-size: 0.82rem; line-height: 1.2; color: var(--quiet); }
#almanac li :global(svg) { width: 1.3rem; height: 1.3rem; }
#almanac li:first-child { background: #2a4c62; color: var(--bone); }
#almanac small { font-size: 0.75rem; color: inherit; }
#almanac .west { font-weight: 700; color: var(--gold); }

#coastguard { display: grid; gap: 0.3rem; }
#coastguard:empty { position: absolute; }

.threat, #advice { display: flex; gap: 0.5rem; padding: 0.5rem 0.75rem; border-radius: var(--radius); font-size: 0.875rem; line-height: 1.35; }
.threat { background: var(--alarm); font-weight: 600; color: #fff; }
#advice { background: var(--bone); color: #33260c; }
.threat :global(svg), #advice :global(svg) { flex: none; margin-top: 0.1rem; }

#news p, #welcome p { line-height: 1.4; color: var(--bone); }

/* Under the picture, the warnings come first, next to the button that ends the season. */
@media (max-width: 70rem) {
  aside { grid-template-columns: repeat(auto-fit, minmax(min(19rem, 100%), 1fr)); }
  section { align-content: start; }
  #coastguard, #advice { order: -1; grid-column: 1 / -1; }
}

/* With large text, four seasons in a row would be wider than the window. */
@media (width < 16rem) {
  #almanac ol { grid-template-columns: repeat(2, 1fr); }
}
