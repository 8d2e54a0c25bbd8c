.nights { display: grid; grid-template-columns: repeat(auto-fit, minmax(14rem, 1fr)); gap: .5rem }

.night {
  display: flex;
  gap: .7rem;
  align-items: center;
  justify-content: start;
  padding: .5rem .7rem;
  border: 2px solid var(--hairline);
  border-radius: .6rem;
  text-align: start;
}

.night:hover { background: var(--hairline) }
.night[aria-pressed=true] { border-color: var(--neon) }
.night small { display: block; color: var(--muted-foreground) }

/* In high contrast, the look fills a pressed button with Highlight, and lets our colors through. */
@media (forced-colors: active) {
  .night[aria-pressed=true] { background: Highlight }
  .night small { color: inherit }
}
