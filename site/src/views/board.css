.board {
  display: block;
  width: 100%;
  height: clamp(20rem, 100dvh - 20.5rem, 42rem);
  padding: 0 .75rem .4rem;
  overflow: visible;
  user-select: none;
  -webkit-user-select: none;
  -webkit-tap-highlight-color: transparent;
}

@media (max-width: 640px) {
  .board { height: auto; max-height: max(26rem, 100dvh - 12rem); padding-inline: 0 }
}

/* A high-contrast theme takes away the dark glass but keeps the drawing's colors, which need it. */
@media (forced-colors: active) {
  .board { forced-color-adjust: none; background: black }
}
