.patrons { display: grid; grid-template-columns: repeat(2, minmax(0, 1fr)); gap: .5rem }

.seat {
  --portrait-size: 1.9rem;
  display: grid;
  gap: .3rem;
  align-content: start;
  padding: .55rem;
  border: 2px solid var(--hairline);
  border-radius: .6rem;
  text-align: start;
  white-space: normal;
}

.seat[aria-pressed=true] {
  border-color: var(--tone);
  background: color-mix(in srgb, var(--tone) 9%, transparent);
}

.seat strong { color: var(--tone); font: italic 700 1.2rem var(--font-heading) }
.seat small { font-size: .78rem; line-height: 1.3 }
.who { display: flex; gap: .35rem; align-items: center }

.you {
  margin-inline-start: auto;
  padding: 0 .35rem;
  border-radius: 1rem;
  background: var(--tone);
  color: var(--ink);
  font-size: .7rem;
  font-weight: 700;
}

label { display: flex; gap: .75rem; align-items: center }
select { flex: 1; min-width: 0 }

/* In high contrast, the look fills a pressed button with Highlight, and lets our colors through. */
@media (forced-colors: active) {
  .seat[aria-pressed=true] { background: Highlight }
  .seat strong { color: inherit }
}
