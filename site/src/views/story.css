header { display: flex; align-items: baseline; justify-content: space-between }
ol { padding: 0; counter-reset: turn; font-size: .87rem; list-style: none }

li {
  --portrait-size: 1.2rem;
  display: grid;
  grid-template-columns: 1.4rem 1fr auto;
  align-items: center;
  margin: 0 -.35rem;
  padding: .15rem .35rem;
  border-radius: .35rem;
  counter-increment: turn;
}

li::before { content: counter(turn); color: var(--muted-foreground) }
.deciding { background: #ff6b9426 }
.deciding::before { color: var(--neon); font-weight: 700 }
.leader { display: flex }
.last-time, .sealed { grid-column: 2 / -1; color: var(--muted-foreground); font-size: .75rem }
.sealed { font-style: italic }
