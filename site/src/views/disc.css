.disc { cursor: pointer; outline: none; transition: opacity .6s }
.disc.left_out { opacity: .38 }
/* Nobody saw a what-if being played, so its way to the loop has to be easy to read. */
:global(.what-if) .disc.left_out:has(.sticker) { opacity: .85 }
text { text-anchor: middle; font-weight: 700 }

.wax { fill: #09070c; stroke: #51425e; stroke-width: 1.5 }
.groove { fill: none; stroke: #ffffff12 }
.sheen { fill: #ffffff17 }
.label { fill: #2c2236 }
.song { fill: var(--paper); font-size: 15px; letter-spacing: .02em }
.mood { fill: var(--tone); font-size: 29px }

.halo { fill: none; stroke: transparent; stroke-width: 4; transition: stroke .3s }
.played .halo { stroke: #fff3dc40 }
.current .halo { stroke: var(--paper); filter: drop-shadow(0 0 8px var(--paper)) }
.choice .halo { stroke: var(--glow); stroke-dasharray: 3 9; stroke-linecap: round }
.looped .halo, .choice:hover .halo {
  stroke: var(--glow);
  stroke-dasharray: none;
  filter: drop-shadow(0 0 8px var(--glow));
}
.sounding .halo { stroke: var(--paper); stroke-width: 8; filter: drop-shadow(0 0 14px var(--glow)) }
.disc:focus-visible .halo { stroke: var(--neon); stroke-width: 7 }

.sticker rect { fill: var(--paper) }
.sticker text { fill: var(--ink); font-size: 13px }

/* A phone draws the largest nights at about half size. */
@media (max-width: 640px) {
  .song { font-size: 23px; letter-spacing: 0 }
}

@media (prefers-reduced-motion: no-preference) {
  /* That's 45 turns a minute. */
  :is(.current, .sounding) .vinyl { animation: spin 1.333s linear infinite }
}

@keyframes spin { to { rotate: 1turn } }
