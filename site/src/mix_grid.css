.scroller { overflow-x: auto }
.pairs { width: auto; border-collapse: separate; border-spacing: 0 }
.pairs :is(th, td) { padding: 2px; border: 0; background: var(--background) }
.pairs th { color: var(--foreground); font-weight: 600; line-height: 1.25; white-space: normal; overflow-wrap: anywhere }
.pairs th small { display: block; color: var(--muted-foreground); font-weight: 400 }
.pairs th[scope=col] { width: 7.25rem; padding-bottom: .5rem; text-align: center; vertical-align: bottom }
.pairs :is(th[scope=row], .corner) { position: sticky; inset-inline-start: 0; z-index: 1; min-width: 6.5rem; max-width: 9rem; padding-inline-end: .75rem; text-align: end }
.pairs .corner { padding-bottom: .5rem; color: var(--muted-foreground); font-size: .75rem; vertical-align: bottom }

:is(.cell, .tile) { position: relative; display: grid; place-content: center; justify-items: center; gap: .125rem; width: 100%; min-width: 6.75rem; height: 4.5rem; padding: .25rem; border: 1px solid var(--edge); border-radius: var(--radius); line-height: 1.2; text-align: center; print-color-adjust: exact }
:is(.cell, .tile) strong { display: flex; align-items: center; gap: .25rem }
:is(.cell, .tile) small { color: inherit; font-size: .7rem }
:is(.cell, .tile) small:empty { display: none }
:is(.cell, .tile) .flag { color: var(--destructive); font-size: .65rem; font-weight: 600 }
:is(.cell, .tile).passed { border-color: transparent }
:is(.cell, .tile).failed { color: var(--destructive-foreground); background-color: var(--destructive-fill) }

/* An untested pair is hatched, so that it can't be taken for an empty square. */
:is(.cell, .tile).untested { border-style: dashed; background-image: var(--hatching) }

/* An open drawer is drawn inside its square, and still has to print. */
@media print { .scroller:not(:has(:global(dialog))) { display: none } }
