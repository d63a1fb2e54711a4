.pair-sheet { width: 32rem; max-width: 100vw }
header { display: flex; align-items: center; justify-content: space-between; gap: 1rem; overflow-wrap: anywhere }
h2 { margin: 0 }
.reports h3 { margin-block: .25rem; color: var(--muted-foreground); font-size: .8125rem }
.reports li { flex-wrap: nowrap; align-items: start }
.reports a { font-weight: 600 }
.reports p { margin-top: .25rem }
