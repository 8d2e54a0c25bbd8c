.portrait { flex: none; width: var(--portrait-size, 1.5rem); height: var(--portrait-size, 1.5rem) }
.skin { fill: var(--tone) }
.rays { fill: #f58a2e }
.features { fill: none; stroke: var(--ink); stroke-width: 2.6; stroke-linecap: round; stroke-linejoin: round }
.features.open { fill: var(--ink) }
