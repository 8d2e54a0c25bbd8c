header {
  display: flex;
  gap: .5rem;
  align-items: center;
  justify-content: space-between;
  margin-bottom: 1.1rem;
}

h1 {
  color: #ffe9f0;
  font: italic 700 2rem/1.1 var(--font-heading);
  text-shadow: 0 0 4px var(--neon), 0 0 16px var(--neon), 0 0 40px var(--neon);
}

p { margin: 0 }
.buttons { display: flex; flex: none }
button { padding-inline: .7rem; color: var(--paper) }

@media (max-width: 640px) {
  h1 { font-size: 1.35rem }
  p { display: none }
}
