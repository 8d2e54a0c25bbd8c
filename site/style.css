@import "stet/look";

@palette { color: #e0457b }

:root {
  --font-size: 15px;
  --font-heading: "Iowan Old Style", "Palatino Linotype", Palatino, Georgia, "Liberation Serif", serif;
  --typewriter: "American Typewriter", "Courier New", "Liberation Mono", monospace;
  --paper: #fff3dc;
  --ink: #22142b;
  --neon: #ff6b94;
  --advice: #6df0b0;
  --panel: #ffffff0b;
  --hairline: #ffffff1f;
}

.sunny { --tone: #ffc94d }
.misty { --tone: #7cc0ff }

body {
  min-height: 100dvh;
  background: radial-gradient(ellipse at 35% 0, #33172f, transparent 70%), #110b17;
}

.room { max-width: 92rem; margin: 0 auto; padding: .75rem 2rem 1rem; background: none; outline: none }

button:not(.plain, .ghost, .primary) { background: #3b2a49 }
button:not(.plain, .ghost, .primary):enabled:hover { background: #503a63 }

main { display: grid; grid-template-columns: minmax(0, 1fr) 21.5rem; gap: 2rem; align-items: start }
aside { display: grid; gap: .75rem; outline: none }

/* The turns belong next to the verdict that refers to them. */
.verdict + .booth { order: 1 }

.panel {
  display: grid;
  gap: .6rem;
  padding: .85rem;
  border: 1px solid var(--hairline);
  border-radius: .9rem;
  background: var(--panel);
}

.panel > * { margin: 0 }
.panel h2 { font: italic 700 1.2rem/1.2 var(--font-heading) }

dialog.roomy { width: min(38rem, 100vw - 1.5rem); background: #21162b }
dialog h2 { font: italic 700 1.6rem var(--font-heading) }

@media (max-width: 1000px) {
  main { grid-template-columns: minmax(0, 1fr) }
}

@media (max-width: 640px) {
  .room { padding-inline: .75rem }
}
