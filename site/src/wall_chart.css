.scroller { max-height: 80dvh; overflow: auto }
.wall { width: auto; border-collapse: separate; border-spacing: 0 }
.wall :is(th, td) { height: auto; padding: 1px; border: 0; background: var(--background) }
.wall th { color: var(--foreground); font-size: .8125rem; font-weight: 500; line-height: 1.15; white-space: normal }
.wall :global(thead) { position: sticky; top: 0; z-index: 2 }
.wall th[scope=col] { padding-bottom: .5rem; text-align: center; vertical-align: bottom }
.wall th[scope=col] span { max-height: 6.5rem; writing-mode: vertical-rl; rotate: 180deg; text-align: start }
.wall :is(th[scope=row], .corner) { position: sticky; inset-inline-start: 0; z-index: 1; min-width: 7rem; max-width: 11rem; padding-inline-end: .625rem; text-align: end }
.wall :global(tr:hover) th[scope=row] { color: var(--primary-text) }

.square { display: grid; place-content: center; width: 3rem; height: 2rem; min-height: 0; padding: 0; border: 1px solid var(--edge); border-radius: 4px; print-color-adjust: exact }
button.square:hover { outline: 2px solid var(--ring) }
:is(.square, .printed .toned).failed { color: var(--destructive-foreground); background-color: var(--destructive-fill) }
.square.untested { border-color: var(--border); background-image: var(--hatching) }
@media (width < 60rem) { .square { width: 2.25rem } }

/* A place is 37px, which holds three lines of a name. These are in pixels, since paper doesn't grow with the text. */
.printed .corner { width: 168px }
.printed :global(thead) th { padding-bottom: 4px; text-align: center; vertical-align: bottom }
.printed :global(thead) span { max-height: 160px; writing-mode: vertical-rl; text-orientation: sideways; rotate: 180deg; text-align: start }
.printed :global(tbody) th, .printed .corner { padding-inline-end: 6px; text-align: end }
.printed .toned { height: 26px; border: 1px solid var(--edge); text-align: center }
.printed .toned :global(svg) { width: 16px; height: 16px; vertical-align: middle }

/* The table is hatched once, and shows through its untested squares. Hatching each makes printing slow. */
.printed { background: var(--hatching) var(--secondary); print-color-adjust: exact }
.printed :is(th, td):not(.toned) { background: var(--background) }
.printed .toned.untested { border-color: var(--border); background: none }

.chart-key { display: grid; grid-template-columns: repeat(auto-fill, minmax(10.5rem, 1fr)); gap: .5rem }
.square.swatch { width: 1.75rem; height: 1.5rem }
