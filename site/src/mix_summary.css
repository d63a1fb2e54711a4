.summary { display: flex; flex-wrap: wrap; align-items: center; gap: .75rem 1rem; min-height: 5.5rem; padding: 1rem 1.25rem; border: 1px solid var(--edge); border-radius: var(--radius) }
.summary > div { flex: 1 1 12rem }
.summary h2 { margin: 0; font-size: 1.25rem; color: inherit }
.summary p { color: var(--foreground) }
.summary.waiting { border: 1px dashed var(--input) }
.emblem :global(svg) { display: block; width: 2rem; height: 2rem }

.tally { display: flex; gap: .375rem; margin: 0; padding: 0; list-style: none }
.tally li { width: 4.25rem; padding: .25rem 0; border-radius: var(--radius); background: var(--background); color: var(--ink); font-size: .75rem; text-align: center }
.tally strong { display: block; font-size: 1.25rem; line-height: 1.2 }
.tally .zero { color: var(--muted-foreground) }
