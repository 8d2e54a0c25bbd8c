ol { display: grid; gap: .5rem; padding-inline-start: 1.25rem; line-height: 1.4 }
li { margin: 0 }
li::marker, strong { color: var(--neon); font-weight: 700 }
h2 { outline: none }
