// The whole chart's squares. Each pair appears twice, so that one row has all of an additive's.
import widgets/tooltips
import ../../share/marks { Mark, mark_for }
import ../../share/materials { Additive }
import ../../src/chart { Chart, PairRecord }
import ./mark_badges { MarkIcon }
import ./mix_grid { tests_behind }
import ./pair_sheet { HistorySheet }

pub view WallChart(shown: Chart, rows: [Additive], columns: [Additive]) {
  live records = both_ways(shown.records)
  var opened: (Additive, Additive)? = none

  <div class="scroller">
    <table class="wall" aria-label="Every pair in {shown.fluid.name}">
      <thead>
        <tr>
          <td></td>
          for column in columns { <th scope="col"><span>{column.name}</span></th> }
        </tr>
      </thead>
      <tbody>
        for row in rows {
          <tr>
            <th scope="row">{row.name}</th>
            for column in columns {
              <td>
                if column.id != row.id {
                  <Square
                    names="{row.name} + {column.name}"
                    record={@records.get((row.id, column.id))}
                    on.open={@opened = (row, column)}
                  />
                }
              </td>
            }
          </tr>
        }
      </tbody>
    </table>
  </div>
  <tooltips.Tooltips/>
  if @opened is some((first, second)) {
    <HistorySheet fluid={shown.fluid} first={first} second={second} on.close={@opened = none}/>
  }
}

fn both_ways(records: [PairRecord]) -> Map<(Text, Text), PairRecord> {
  var by_ids = Map<(Text, Text), PairRecord>()
  for record in records {
    by_ids[(record.one_id, record.other_id)] = record
    by_ids[(record.other_id, record.one_id)] = record
  }

  by_ids
}

view Square(names: Str, record: PairRecord?, on.open) {
  (passes, failures) = (record?.passes else 0, record?.failures else 0)
  mark = mark_for(passes > 0, failures > 0)
  counts = if record is none { "no tests" } else { tests_behind(passes, failures) }

  <button
    class="plain square toned {mark.name}"
    aria-label="{names}: {counts}"
    data-tip="{names}: {counts}"
    on.click={on.open()}
  >
    if mark != :untested { <MarkIcon mark={mark}/> }
  </button>
}

// The chart has no amounts, so it doesn't use the words that a mix's marks do.
table record_label(mark: Mark) -> Str {
  :failed   => "Only failures"
  :disputed => "Passes and failures"
  :untested => "No tests"
  :passed   => "Only passes"
}

pub view ChartKey(tested: Int, additives: Int) {
  live pairs = additives * (additives - 1) / 2

  <div class="chart-key">
    for mark in Mark.all {
      <div class="row">
        <span class="square swatch toned {mark.name}">
          if mark != :untested { <MarkIcon mark={mark}/> }
        </span>
        {record_label(mark)}
      </div>
    }
  </div>
  <p class="muted">"No tests yet for {@pairs - tested} of {@pairs.with_noun("pair", "pairs")}."</p>
}
