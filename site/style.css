@import "stet/look";

/* The app's own color is a steel blue, which leaves green, red and amber for the marks. */
@palette { color: #1f5f8b; gray: warm }

/* A mark's class sets its colors, for whatever shows it. */
.passed { --ink: var(--success); --wash: var(--success-soft); --edge: var(--success-mark) }
.failed { --ink: var(--destructive); --wash: var(--destructive-soft); --edge: var(--destructive) }
.disputed { --ink: var(--warning); --wash: var(--warning-soft); --edge: var(--warning-mark) }
.untested { --ink: var(--foreground); --wash: var(--secondary); --edge: var(--input) }
.toned { color: var(--ink); background-color: var(--wash) }
:root { --hatching: repeating-linear-gradient(135deg, transparent 0 5px, var(--background) 5px 10px) }

.workbench { display: grid; grid-template-columns: 21rem minmax(0, 1fr); align-items: start; gap: 1.5rem }
@media print, (width < 60rem) { .workbench { grid-template-columns: minmax(0, 1fr) } }
.legend { display: grid; grid-template-columns: repeat(auto-fit, minmax(16rem, 1fr)); gap: 1.25rem 2rem; padding: .5rem 1.25rem }
.legend dd { margin: .375rem 0 0; color: var(--muted-foreground) }
.outdated { opacity: .3; filter: grayscale(1); transition: .15s .2s }

.chart-panel { display: grid; grid-template-columns: minmax(0, 1fr) 14rem; align-items: start; gap: 1.5rem }
@media print, (width < 60rem) {
  .chart-panel { grid-template-columns: minmax(0, 1fr) }
  .chart-panel > .stack { order: -1 }
}

@media print {
  .screen-only { display: none }
  main:has(.printed) { padding-inline: 0 }

  /* An open drawer is printed over the page, so the parts would only add blank sheets. */
  .paper-only:has(~ dialog, ~ * dialog), .scroller:has(dialog) + .paper-only { display: none }
}
@media screen { .paper-only { display: none } }

.change-bar { align-items: end }
.change-bar > form { width: 21rem; max-width: 100% }

.two-lines { display: grid; grid-template-columns: minmax(0, auto); gap: .125rem; padding-block: .375rem }
.two-lines a { font-weight: 600 }
.two-lines small { color: var(--muted-foreground); font-weight: 400 }
.tally-bar { display: flex; gap: 2px; width: 15rem; max-width: 100%; height: .5rem; margin-block: .375rem }
.tally-bar span { border-radius: 2px; background: var(--edge) }

.jar-buttons { display: flex; justify-content: end; gap: .5rem }
.taker small { display: block; color: var(--muted-foreground) }

/* On a tablet, the plan's columns give way, so that its buttons stay in view. */
@media (48rem < width < 72rem) {
  .jars td { min-width: 0; padding-inline: .5rem; white-space: normal }
  .jars th { padding-inline: .5rem }
}

.notes { white-space: pre-wrap; overflow-wrap: anywhere }
.unit { white-space: nowrap; color: var(--muted-foreground); font-weight: 400 }

.facts { display: grid; grid-template-columns: repeat(auto-fit, minmax(8rem, 1fr)); gap: 1rem }
.facts dt { color: var(--muted-foreground) }
.facts dd { margin: .25rem 0 0; font-size: 1.125rem; font-weight: 600 }

.form-width { width: 100%; max-width: 40rem; margin-inline: auto }
.two-fields { display: grid; grid-template-columns: minmax(0, 3fr) minmax(9rem, 2fr); gap: .75rem }
.outcomes { display: grid; grid-template-columns: 1fr 1fr; gap: .75rem }
.outcomes label { padding: .875rem; border: 1px solid var(--input); border-radius: var(--radius); cursor: pointer }
.outcomes label:has(:checked) { color: var(--ink); background: var(--wash); border-color: var(--edge) }

.account-link { display: flex; align-items: center; gap: .5rem; color: inherit; text-decoration: none }
.account-name { max-width: 9rem; overflow: hidden; text-overflow: ellipsis; white-space: nowrap }

/* On a tablet, the top bar has room only for the links' words. */
@media (width < 76rem) { .account-name { display: none } }
@media (48rem < width < 68rem) {
  .shell > header nav svg { display: none }
  .shell > header nav a { padding-inline: .25rem }
}

/* A dialog may be drawn inside a table's cell. */
dialog { text-align: start }
form.card { align-content: start }

.catalog > :last-child { min-width: 18rem }
.fluids li { flex-wrap: nowrap }
.fluids li > div { overflow-wrap: anywhere }

.sign-in { width: 100%; max-width: 24rem; margin-inline: auto }
.signed-out { visibility: hidden }
.sign-in-again { width: 26rem; border: 0; background: none; box-shadow: none }
.sign-in-again[open] { display: grid; gap: 1rem }
.sign-in-again > .row { order: -1 }
.sign-in-again::backdrop { background: var(--background) }
fieldset[name=code] { display: contents }
