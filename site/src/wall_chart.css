.scroller { max-height: 80dvh; overflow: auto }
.wall { width: auto; border-collapse: separate; border-spacing: 0 }
.wall :is(th, td) { height: auto; padding: 1px; border: 0; background: var(--background) }
.wall th { color: var(--foreground); font-size: .8125rem; font-weight: 500; line-height: 1.15; white-space: normal }
.wall :global(thead) { position: sticky; top: 0; z-index: 2 }
.wall th[scope=col] { padding-bottom: .5rem; text-align: center; vertical-align: bottom }
.wall th[scope=col] span { max-height: 6.5rem; writing-mode: vertical-rl; rotate: 180deg; text-align: start }
.wall :is(th[scope=row], .corner) { position: sticky; inset-inline-start: 0; z-index: 1; min-width: 7rem; max-width: 11rem; padding-inline-end: .625rem; text-align: end }
.wall tr:hover th[scope=row] { color: var(--primary-text) }

.square { display: grid; place-content: center; width: 3rem; height: 2rem; min-height: 0; padding: 0; border: 1px solid var(--edge); border-radius: 4px; print-color-adjust: exact }
button.square:hover { outline: 2px solid var(--ring) }
.square.failed { color: var(--destructive-foreground); background-color: var(--destructive-fill) }
.square.untested { border-color: var(--border); background-image: var(--hatching) }
@media (width < 60rem) { .square { width: 2.25rem } }

.chart-key { display: grid; grid-template-columns: repeat(auto-fill, minmax(10.5rem, 1fr)); gap: .5rem }
.square.swatch { width: 1.75rem; height: 1.5rem }
