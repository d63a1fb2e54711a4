// The drawer that shows the tests behind one square of a grid.
import icons { Icon }
import locale
import router
import time
import widgets/dialog
import ../../share/grids { Cell, Grid }
import ../../share/marks { Bearing, Failures, Finding }
import ../../share/materials { Additive, Fluid, Portion, measures_of, names_of }
import ../../src/account
import ../../src/bench { Report }
import ./amount_map { AmountMap }
import ./mark_badges { MarkBadge, OutcomeBadge }
import ./reports { finding_of, finding_since, portion_of, stands_in }
import ./sketch { Line, Sketch }

fn heading(bearing: Bearing, since: time.Date?) -> Text {
  match bearing {
    :counts_against => "Failures that count against it"
    :covers => "Passes that cover it"
    :old_pass => {
      day = since else panic("only a date makes a pass old")
      "Not counted: tested before {locale.date(day)}"
    }
    :disputed_pass => "Not counted: passed, but disputed by a failure"
    :stronger_failure => "Not counted: failed in a stronger mix"
    :weaker_pass => "Not counted: passed with less than you plan"
    :other_fluid => "Not counted: in another base fluid"
    :retired => "Not counted: retired"
    :other_pair => "Not counted: of other additives"
  }
}

// An old pass would shade amounts that it no longer clears. A failure never gets too old.
fn is_drawn(finding: Finding) -> Bool { finding.outcome == :failure or not finding.is_old }

// Opens the drawer for one of a mix's pairs.
pub view EvidenceButton(grid: Grid, cell: Cell, children: view(), ...button) {
  var is_open = false

  <button aria-haspopup="dialog" on.click={@is_open = true} ...>children()</button>
  if @is_open {
    <EvidenceSheet
      fluid={grid.fluid}
      first={grid.portion(cell.pair.first)}
      second={grid.portion(cell.pair.second)}
      cell={cell}
      since={grid.since}
      on.close={@is_open = false}
    />
  }
}

// Every test of the two additives is listed, under the reason why it does or doesn't count.
view EvidenceSheet(
  fluid: Fluid,
  first: Portion,
  second: Portion,
  cell: Cell,
  since: time.Date?,
  on.close,
) {
  live found = Server.bench.of_pair(first.additive.id, second.additive.id)

  <PairSheet first={first.additive} second={second.additive} on.close={on.close()}>
    <p class="row">
      <MarkBadge mark={cell.verdict.mark}/>
      <span>"{measures_of(first, second)} in {fluid.name}"</span>
      <RecordLink pair={Sketch.from_doses(fluid.id, [first.dose(), second.dose()])}/>
    </p>
    if @found is some(tests) {
      if tests.is_empty() { <p class="empty">"Nobody has tested these two together."</p> }
      <AmountMap
        tests={tests.filter(it => stands_in(it, fluid) and is_drawn(finding_since(it, since)))}
        first={first.additive}
        second={second.additive}
        planned={cell.pair}
      />
      failures = Failures.of(cell.pair, tests.map(finding_of))
      for bearing in Bearing.all {
        group =
          tests.filter(it => finding_since(it, since).bearing_on(cell.pair, failures) == bearing)
        if group.is_empty() { continue }
        <ReportList
          title={heading(bearing, since)}
          tests={group}
          first={first.additive}
          second={second.additive}
        />
      }
    } else {
      <p class="muted">{@found.failure?.message else "Finding the tests…"}</p>
    }
  </PairSheet>
}

// The same for the whole chart, which has no amounts to judge the tests by.
pub view HistorySheet(fluid: Fluid, first: Additive, second: Additive, on.close) {
  live found = Server.bench.of_pair(first.id, second.id)
  live pair = Sketch {
    fluid_id: fluid.id,
    lines: [Line { additive_id: first.id }, Line { additive_id: second.id }],
  }

  <PairSheet first={first} second={second} on.close={on.close()}>
    <p class="row">
      <a class="button small" href="/?mix={@pair}">"Check your amounts"</a>
      <RecordLink pair={@pair}/>
    </p>
    if @found is some(tests) {
      standing = tests.filter(report => stands_in(report, fluid))
      others = tests.filter(report => not stands_in(report, fluid))
      if standing.is_empty() {
        <p class="empty">"No test of these two stands in {fluid.name}."</p>
      }
      <AmountMap tests={standing} first={first} second={second}/>
      <ReportList title="In {fluid.name}" tests={standing} first={first} second={second}/>
      <ReportList
        title="Retired, or in another base fluid"
        tests={others}
        first={first}
        second={second}
      />
    } else {
      <p class="muted">{@found.failure?.message else "Finding the tests…"}</p>
    }
  </PairSheet>
}

view PairSheet(first: Additive, second: Additive, on.close, children: view()) {
  <dialog.Sheet
    side={:right}
    class="pair-sheet"
    aria-label="Tests of this pair"
    on.close={on.close()}
  >
    <div class="stack">
      <header>
        <h2>{names_of(first, second)}</h2>
        <button class="ghost icon" aria-label="Close" on.click={on.close()}>
          <Icon name={icons.x}/>
        </button>
      </header>
      children()
    </div>
  </dialog.Sheet>
}

view RecordLink(pair: Sketch) {
  live me = Server.account.me()

  if @me?.is_engineer == true {
    <a class="button small end" href="/tests/new?pair={pair}&back={router.url}">
      <Icon name={icons.plus}/>"Record a test"
    </a>
  }
}

view ReportList(title: Str, tests: [Report], first: Additive, second: Additive) {
  if not tests.is_empty() {
    <section class="reports">
      <h3>{title}</h3>
      <ul class="list">
        for report in tests {
          <ReportItem report={report} first={first} second={second}/>
        }
      </ul>
    </section>
  }
}

view ReportItem(report: Report, first: Additive, second: Additive) {
  <li>
    <div>
      <a href="/tests/{report.number}">
        {measures_of(portion_of(report, first), portion_of(report, second))}
      </a>
      <small>
        "Test {report.number} · {report.fluid.name} · {report.author} · {locale.date(report.tested_on)}"
      </small>
      if not report.notes.is_blank() { <p class="notes">{report.notes}</p> }
      if report.retirement is some(retirement) {
        <p class="notes muted">"Retired by {retirement.by}: {retirement.reason}"</p>
      }
    </div>
    <OutcomeBadge outcome={report.outcome} is_retired={report.retirement is not none}/>
  </li>
}
