// A mix's overall answer, and the grid of its pairs.
import locale
import ../../share/grids { Cell, Grid, Tally, tally }
import ../../share/marks { Mark, Verdict }
import ../../share/materials { Portion }
import ./mark_badges { MarkBadge, MarkIcon }
import ./pair_sheet { EvidenceSheet }
import ./paper { Part, PartNumber, parts_of, places_for }

pub view Summary(grid: Grid) {
  live counts = tally(grid.cells)
  live worst = @counts.worst()

  <div class="summary toned {@worst.name}" role="status">
    <span class="emblem"><MarkIcon mark={@worst}/></span>
    <div>
      <h2>{headline(@counts)}</h2>
      <p>{advice(@worst, has_date: grid.since is not none)}</p>
      if grid.since is some(day) {
        <p>"Counting passes tested since {locale.date(day)}, and failures of any age."</p>
      }
    </div>
    <ul class="tally">
      for mark in Mark.all {
        <li class={mark.name} class.zero={@counts.count(mark) == 0}>
          <strong>"{@counts.count(mark)}"</strong>
          " {mark.name}"
        </li>
      }
    </ul>
  </div>
}

// This takes the summary's place while there's no answer for what's on the screen.
pub view NoAnswer(message: Str) {
  <div class="summary waiting" role="status"><p>{message}</p></div>
}

fn headline(counts: Tally) -> Text {
  match counts.worst() {
    :failed => "{counts.failed.with_noun("pair has", "pairs have")} failed"
    :disputed => "{counts.disputed.with_noun("pair is", "pairs are")} disputed"
    :untested => "{counts.untested.with_noun("pair is", "pairs are")} untested"
    :passed => "Every pair has passed"
  }
}

table advice(worst: Mark, has_date: Bool) -> Str {
  :failed   | _     => "Don't mix this as it stands."
  :disputed | _     => "A failure still stands. Ask an engineer before you mix."
  :untested | false => "Nothing on record clears this mix yet."
  :untested | true  => "Nothing recent enough clears this mix yet."
  :passed   | _     => "Pairs can't show how three or more behave together."
}

// Each pair appears once, so the grid is a triangle.
pub view PairGrid(grid: Grid) {
  <div class="scroller">
    <PairTable class="pairs" grid={grid} part={triangle(grid)}>
      view square(cell) {
        <EvidenceButton class="plain cell toned {cell.verdict.mark.name}" grid={grid} cell={cell}>
          <span class="sr-only">"{grid.names_in(cell)}: "</span>
          <Face verdict={cell.verdict}/>
        </EvidenceButton>
      }
    </PairTable>
  </div>
  <div class="paper-only">
    parts = printed_parts(grid)
    for i, part in parts key i {
      <PairTable class="printed" grid={grid} part={part}>
        view corner() { <PartNumber index={i} count={parts.size}/> }
        view square(cell) {
          <div class="tile toned {cell.verdict.mark.name}"><Face verdict={cell.verdict}/></div>
        }
      </PairTable>
    }
  </div>
  <p class="muted screen-only">"Choose a square to see the tests behind its mark."</p>
  <OpenPairs grid={grid}/>
}

fn triangle(grid: Grid) -> Part<Portion> {
  Part { rows: grid.portions[1..], columns: grid.portions[..grid.portions.size - 1] }
}

// With the sizes in mix_grid.css, this many places fit along a sheet's shorter side.
fn printed_parts(grid: Grid) -> List<Part<Portion>> {
  Part { rows, columns } = triangle(grid)
  parts = parts_of(rows, columns, down: 7, across: 5, places: it => places_for(it.additive.name))
  parts.map(part => without_empty_lines(part, grid)).filter(part => not part.rows.is_empty())
}

fn without_empty_lines(part: Part<Portion>, grid: Grid) -> Part<Portion> {
  Part { rows, columns } = part
  Part {
    rows: rows.filter(row => columns.any(column => grid.cell_for(column, row) is not none)),
    columns: columns.filter(column => rows.any(row => grid.cell_for(column, row) is not none)),
  }
}

view PairTable(grid: Grid, part: Part<Portion>, corner: view(), square: view(Cell), ...table) {
  <table aria-label="Pairs in {grid.fluid.name}" ...>
    <thead>
      <tr>
        <td class="corner">"In {grid.fluid.name}" corner()</td>
        for column in part.columns key column.additive.id {
          <PortionHeader portion={column} scope="col"/>
        }
      </tr>
    </thead>
    <tbody>
      for row in part.rows key row.additive.id {
        <tr>
          <PortionHeader portion={row} scope="row"/>
          for column in part.columns key column.additive.id {
            if grid.cell_for(column, row) is some(cell) { <td>square(cell)</td> }
          }
        </tr>
      }
    </tbody>
  </table>
}

view PortionHeader(portion: Portion, ...th) {
  <th ...>"{portion.additive.name} "<small>{portion.measure()}</small></th>
}

view Face(verdict: Verdict) {
  <strong><MarkIcon mark={verdict.mark}/>{verdict.mark.label}</strong>
  <small>{tests_behind(verdict.passes, verdict.failures)}</small>
  if is_flagged(verdict) { <small class="flag">"Stronger mix failed"</small> }
}

// A wide grid runs off a phone, and could take a failure with it.
view OpenPairs(grid: Grid) {
  live cells =
    grid.cells.filter(it => it.verdict.mark != :passed).sorted_by(it => Int(it.verdict.mark))

  if not @cells.is_empty() {
    <section class="open-pairs">
      <h2>"Pairs that haven't passed"</h2>
      <ul>
        for cell in @cells key "{cell.pair.first.additive_id} {cell.pair.second.additive_id}" {
          <li>
            <MarkBadge mark={cell.verdict.mark}/>
            <EvidenceButton class="link" grid={grid} cell={cell}>
              {grid.names_in(cell)}
            </EvidenceButton>
          </li>
        }
      </ul>
    </section>
  }
}

view EvidenceButton(grid: Grid, cell: Cell, children: view(), ...button) {
  var is_open = false

  <button aria-haspopup="dialog" on.click={@is_open = true} ...>children()</button>
  if @is_open {
    <EvidenceSheet
      fluid={grid.fluid}
      first={grid.portion(cell.pair.first)}
      second={grid.portion(cell.pair.second)}
      cell={cell}
      since={grid.since}
      on.close={@is_open = false}
    />
  }
}

fn is_flagged(verdict: Verdict) -> Bool { verdict.stronger_failures > 0 and verdict.failures == 0 }

pub fn tests_behind(passes: Int, failures: Int) -> Text {
  var parts = List<Text>()
  if failures > 0 { parts.push(failures.with_noun("failure", "failures")) }
  if passes > 0 { parts.push(passes.with_noun("pass", "passes")) }
  parts.join(", ")
}
