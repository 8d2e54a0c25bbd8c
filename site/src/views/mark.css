.mark, .worth { color: var(--neon) }
.winning { color: var(--advice) }
.mark { fill: currentColor; stroke: var(--ink); stroke-width: 2 }
path { fill: none; stroke-width: 3.5; stroke-linecap: round; stroke-linejoin: round }
.worth { display: flex; gap: .25rem; align-items: center }
.worth svg { width: 1.1rem; height: 1.1rem }
