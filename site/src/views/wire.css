.wire { color: #9b8aad; outline: none; transition: color .3s }
.shaft, .scissors { fill: none; stroke: currentColor; stroke-linecap: round; stroke-linejoin: round }
.shaft { stroke-width: 4 }
.scissors { stroke: var(--neon); stroke-width: 2.8 }
.star { fill: var(--neon); filter: drop-shadow(0 0 6px var(--neon)) }
.reach { fill: transparent; stroke-width: 2.5 }
.advised .reach { fill: #6df0b022; stroke: var(--advice); stroke-dasharray: 7 5 }
.wire:focus-visible .reach { stroke: var(--neon) }

.cuttable, .choice { cursor: pointer }
.cuttable, .traveled { color: var(--paper) }
.choice, .looped { color: var(--glow) }
:is(.choice, .looped, .traveled) .shaft { stroke-width: 6; filter: drop-shadow(0 0 5px currentColor) }
.left_out { color: #54465f }
.cut { color: #93485f }
.advised:not(.cut) { color: var(--advice) }

.cuttable .scissors { opacity: 0 }
.cuttable:focus-visible .scissors { opacity: 1 }

@media (hover: hover) {
  .cuttable:hover .scissors { opacity: 1 }
  :is(.cuttable, .choice):hover .reach { fill: #ffffff14 }
}

@media (forced-colors: active) {
  .left_out { color: #7a6889 }
  .cut { color: #e0456b }
}
