.weather {
  position: absolute;
  inset: 0;
  z-index: -1;
  container-type: size;
  mask-image: linear-gradient(transparent 4rem, black 9rem);
}

i {
  --tumble: 2turn;
  position: absolute;
  top: -2rem;
  width: 7px;
  height: 12px;
  background: var(--glow);
  opacity: .7;
}

i:nth-child(3n) { background: var(--neon) }
i:nth-child(5n) { background: var(--advice) }

.rain i { --tumble: 0turn; width: 1.5px; height: 1.8rem; background: var(--glow); opacity: .35 }

@media (prefers-reduced-motion: no-preference) {
  i { animation: fall 5s linear infinite }
  .rain i { animation-duration: 1.7s }
}

@keyframes fall { to { translate: 0 105cqh; rotate: var(--tumble) } }
