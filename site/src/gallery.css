.case { display: block; width: 100%; padding: 0.4rem; border-radius: 8px; background: var(--velvet); }
button.case { cursor: zoom-in; }
button.case:hover { background: radial-gradient(#693036, #351920); }

.skeleton-mount { display: block; width: 100%; height: auto; }

path { fill: #ffffff21; fill-rule: evenodd; transition: fill 1.2s; }
path[data-place="on_shore"] { fill: #e09a2c; }
path[data-place="collected"] { fill: var(--bone); }

.hall { width: min(62rem, 94vw); max-width: none; }
.hall header { display: flex; align-items: center; justify-content: space-between; gap: 1rem; }
.hall .case { margin-block: 1rem; padding: 1.2rem; }

ul { display: grid; grid-template-columns: repeat(auto-fill, minmax(9.5rem, 1fr)); gap: 0.5rem 1rem; margin: 0; padding: 0; list-style: none; }
li { margin: 0; line-height: 1.25; color: var(--quiet); }
li span, li small { display: block; color: inherit; }
li span::first-letter { text-transform: uppercase; }
li[data-place="on_shore"] { color: var(--gold); }
li[data-place="collected"] { color: var(--bone); }
li[data-place="collected"] span { font-weight: 700; }
