/* The sizes that make a part fit a sheet are in paper.stet, and come here as variables. */

/* A part's headings set its width, so no name can push a square off the sheet. */
.printed { table-layout: fixed; width: 0; margin-bottom: 16px; border-collapse: separate; border-spacing: 0; break-inside: avoid }
:where(.printed) :global(:is(th, td)) { height: auto; padding: 0; border: 0; color: var(--foreground); font-size: var(--name-size); line-height: 1.1; white-space: normal; overflow-wrap: anywhere }
.printed :global(thead th) { text-align: center; vertical-align: bottom }
.printed :global(:is(tbody th, .corner)) { padding-inline-end: 6px; text-align: end }
.printed :global(.corner) { width: var(--heading-width); font-weight: 700; vertical-align: bottom }
.printed :global(:is(th, .corner) small) { display: block; font-size: inherit; font-weight: 400 }

:where(.grid-part) :global(:is(th, td)) { padding: 2px }
.grid-part :global(thead th) { width: var(--place-width) }
.grid-part :global(.tile) { min-width: 0; height: var(--square-height); padding: 0; font-size: 13px }

.chart-part :global(thead) th { padding-bottom: 4px }
.chart-part :global(thead) span { max-height: calc(var(--heading-height) - 4px); writing-mode: vertical-rl; text-orientation: sideways; rotate: 180deg; text-align: start }
.chart-part .toned { height: var(--square-height); border: 1px solid var(--edge); text-align: center }
.chart-part .toned :global(svg) { width: 16px; height: 16px; vertical-align: middle }
.chart-part .toned.failed { color: var(--destructive-foreground); background-color: var(--destructive-fill) }

/* The chart is hatched once, and shows through its untested squares. Hatching each makes printing slow. */
.chart-part { background: var(--hatching) var(--secondary); print-color-adjust: exact }
.chart-part :is(th, td):not(.toned) { background: var(--background) }
.chart-part .toned.untested { border-color: var(--border); background: none }
