/* The bands of the arch are a border and its shadows, so they follow any size of window. */
.cabinet {
  --glow: var(--tone);
  --arch: 50% 50% 1rem 1rem / 9rem 9rem 1rem 1rem;
  padding: 7px;
  border: 6px solid var(--glow);
  border-radius: var(--arch);
  background: #35141f;
  box-shadow:
    0 0 0 5px #35141f,
    0 0 0 7px #a98a5e,
    0 0 4rem color-mix(in srgb, var(--glow) 38%, transparent),
    inset 0 0 10px var(--glow);
  transition: border-color .6s, box-shadow .6s;
}

.glass {
  position: relative;
  isolation: isolate;
  overflow: hidden;
  border: 3px solid var(--neon);
  border-radius: 50% 50% .4rem .4rem / 8.2rem 8.2rem .4rem .4rem;
  background: radial-gradient(ellipse at 50% 45%, #382647, #1b1224 75%);
  box-shadow: inset 0 0 1.2rem #ff6b9455;
}

/* A what-if is drawn as a blueprint, so that it can't be taken for the game. */
.what-if { border-style: dashed }

.what-if .glass {
  border-color: var(--paper);
  background:
    repeating-linear-gradient(#ffffff0d 0 1px, transparent 0 24px),
    repeating-linear-gradient(90deg, #ffffff0d 0 1px, transparent 0 24px),
    #111f38;
  box-shadow: none;
}

/* With room for the longest ending, the buttons stay put from one to the next. */
.what-if .detail {
  min-height: 2lh;
  padding-inline: 8%;
  color: var(--paper);
  font-size: .9rem;
  line-height: 1.2;
  text-wrap: balance;
}

.marquee { min-height: 6.5rem; padding: 1rem 1rem 0; text-align: center }
.marquee p { margin: 0; color: var(--muted-foreground) }
.marquee .billing { font-size: .7rem; letter-spacing: .14em; text-transform: uppercase }

/* A page scrolls to the nearest whole pixel, which could otherwise leave a hint's top edge out. */
.detail { scroll-margin-top: .5px }

h2 {
  margin: 0;
  color: var(--glow);
  font: italic 700 1.75rem/1.35 var(--font-heading);
  text-shadow: 0 0 1rem color-mix(in srgb, var(--glow) 55%, transparent);
}

/* The board stays beside a long list of endings. */
@media (min-width: 1001px) {
  .what-if { position: sticky; top: .75rem }
}

@media (max-width: 640px) {
  .cabinet { --arch: 50% 50% 1rem 1rem / 4.5rem 4.5rem 1rem 1rem; padding: 3px; border-width: 4px }
  .glass { border-width: 2px; border-radius: 50% 50% .6rem .6rem / 4.1rem 4.1rem .6rem .6rem }
  .marquee { min-height: 6.75rem; font-size: .85rem }
  h2 { font-size: 1.3rem }
  .what-if .marquee { padding: .6rem .4rem 0 }
  .what-if .detail { min-height: 3lh; padding: 0; font-size: inherit }
}
