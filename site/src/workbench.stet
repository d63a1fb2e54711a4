// A mix's fields, beside a grid that follows them.
import calls
import ../../share/dates { FullDate }
import ../../share/marks { Mark }
import ../../share/materials { Catalog }
import ../../share/mix { Mix }
import ../../src/checking
import ./mark_badges { MarkBadge }
import ./mix_editor { MixEditor }
import ./mix_pairs { MixPairs }
import ./mix_summary { NoAnswer, Summary }
import ./sketch { Sketch }
import ./tested_since { Since }

// `children` go below the mix's fields.
pub view Workbench(
  stock: Catalog,
  edit sketch: Sketch,
  since: Since = :any_time,
  children: view(),
) {
  <div class="workbench">
    <div class="card stack">
      <MixEditor stock={stock} sketch={edit @sketch}/>
      children()
    </div>
    <div class="stack">
      if since is :unreadable {
        <NoAnswer message="The “Tested since” date can't be read. Enter a whole, real date, with the year in full, or clear it."/>
      } else {
        <Answer sketch={@sketch} since={since.date()}/>
      }
    </div>
  </div>
}

// While the mix is being changed, the last grid stays, faded, so that the screen doesn't jump. Its
// summary goes at once, so that it can't be taken for the new mix's.
view Answer(sketch: Sketch, since: FullDate?) {
  live whole = sketch.whole()
  live last_whole = calls.keep_previous(@whole)

  if sketch.lines.size >= 2 and @last_whole.value is some(mix) {
    <CheckedMix
      mix={mix}
      since={since}
      missing={if @whole is none { next_step(sketch) } else { none }}
    />
  } else {
    <NoAnswer message={next_step(sketch)}/>
    <Legend/>
  }
}

view CheckedMix(mix: Mix, since: FullDate?, missing: Text?) {
  live checked = Server.checking.grid(mix, since)
  live last = calls.keep_previous(@checked)
  live is_outdated = missing is not none or @last.is_stale

  if missing is none and @checked is some(grid) {
    <Summary grid={grid}/>
  } else {
    <NoAnswer message={missing else @checked.failure?.message else "Checking…"}/>
  }

  // Another date's grid isn't kept even faded, since it may show an old test's pair as passed.
  if @last.value is some(grid) and grid.since == since {
    <div class="stack" class.outdated={@is_outdated} inert={@is_outdated}>
      <MixPairs grid={grid}/>
    </div>
  }
}

fn next_step(sketch: Sketch) -> Text {
  if sketch.fluid_id.is_empty() { return "Choose the base fluid that you'll be mixing into." }
  if sketch.lines.size < 2 { return "Add at least two additives." }
  "Enter an amount above 0 for every additive."
}

table meaning(mark: Mark) -> Str {
  :passed   => "A test in this base fluid passed with at least as much of both additives, and no failure counts against your mix or that test."
  :failed   => "A test in this base fluid failed, and it wasn't just a stronger mix than yours."
  :disputed => "One test passed and another failed. A later pass never clears a failure, and a disputed pass clears no weaker mix."
  :untested => "No test speaks for these amounts in this base fluid, or only a disputed pass does. That doesn't make it safe."
}

view Legend() {
  <dl class="legend">
    for mark in Mark.all {
      <div><dt><MarkBadge mark={mark}/></dt><dd>{meaning(mark)}</dd></div>
    }
  </dl>
}
