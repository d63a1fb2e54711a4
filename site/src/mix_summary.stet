// A mix's overall answer.
import locale
import ../../share/grids { Grid, Tally, tally }
import ../../share/marks { Mark }
import ./mark_badges { MarkIcon }

pub view Summary(grid: Grid) {
  live counts = tally(grid.cells)
  live worst = @counts.worst()

  <div class="summary toned {@worst.name}" role="status">
    <span class="emblem"><MarkIcon mark={@worst}/></span>
    <div>
      <h2>{headline(@counts)}</h2>
      <p>{advice(@worst, has_date: grid.since is not none)}</p>
      if grid.since is some(day) {
        <p>"Counting passes tested since {locale.date(day)}, and failures of any age."</p>
      }
    </div>
    <ul class="tally">
      for mark in Mark.all {
        <li class={mark.name} class.zero={@counts.count(mark) == 0}>
          <strong>"{@counts.count(mark)}"</strong>
          " {mark.name}"
        </li>
      }
    </ul>
  </div>
}

// This takes the summary's place while there's no answer for what's on the screen.
pub view NoAnswer(message: Str) {
  <div class="summary waiting" role="status"><p>{message}</p></div>
}

fn headline(counts: Tally) -> Text {
  match counts.worst() {
    :failed => "{counts.failed.with_noun("pair has", "pairs have")} failed"
    :disputed => "{counts.disputed.with_noun("pair is", "pairs are")} disputed"
    :untested => "{counts.untested.with_noun("pair is", "pairs are")} untested"
    :passed => "Every pair has passed"
  }
}

table advice(worst: Mark, has_date: Bool) -> Str {
  :failed   | _     => "Don't mix this as it stands."
  :disputed | _     => "A failure still stands. Ask an engineer before you mix."
  :untested | false => "Nothing on record clears this mix yet."
  :untested | true  => "Nothing recent enough clears this mix yet."
  :passed   | _     => "Pairs can't show how three or more behave together."
}
