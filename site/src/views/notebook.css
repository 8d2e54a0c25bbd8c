.notebook { gap: .25rem }
header, li { display: flex; gap: .5rem; align-items: center; justify-content: space-between }
h2 { margin: 0 }
.tally, ul { font-size: .87rem }
ul { padding: 0; list-style: none }
li { margin: 0; padding-block: .35rem; border-top: 1px solid var(--hairline) }
.note { flex: 1; line-height: 1.25 }
