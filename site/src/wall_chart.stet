// The whole chart's squares. Each pair appears twice, so that one row has all of an additive's.
import widgets/tooltips
import ../../share/marks { Mark }
import ../../share/materials { Additive, names_of }
import ../../src/chart { Chart, PairRecord }
import ./chart_records { both_ways, mark_of }
import ./mark_badges { MarkIcon, tests_behind }
import ./pair_sheet { HistorySheet }
import ./pair_table { PairTable, Part }
import ./printed_tables { PrintedChart }

pub view WallChart(shown: Chart, rows: [Additive], columns: [Additive]) {
  live whole = Part { rows, columns }
  live records = both_ways(shown.records)
  var opened: (Additive, Additive)? = none

  <div class="scroller screen-only">
    <PairTable
      class="wall"
      aria-label="Every pair in {shown.fluid.name}"
      part={@whole}
      id_of={it => it.id}
    >
      view corner() { <td class="corner"></td> }
      view column_heading(column) { <th scope="col"><span>{column.name}</span></th> }
      view row_heading(row) { <th scope="row">{row.name}</th> }
      view squares(row) {
        for column in columns {
          <td>
            if column.id != row.id {
              <Square
                names={names_of(row, column)}
                record={@records.get((row.id, column.id))}
                on.open={@opened = (row, column)}
              />
            }
          </td>
        }
      }
    </PairTable>
  </div>
  <PrintedChart fluid={shown.fluid} whole={@whole} records={@records}/>
  <tooltips.Tooltips/>
  if @opened is some((first, second)) {
    <HistorySheet fluid={shown.fluid} first={first} second={second} on.close={@opened = none}/>
  }
}

view Square(names: Str, record: PairRecord?, on.open) {
  mark = mark_of(record)
  counts = if record is some(found) {
    tests_behind(found.passes, found.failures)
  } else {
    "no tests"
  }

  <button
    class="plain square toned {mark.name}"
    aria-label="{names}: {counts}"
    data-tip="{names}: {counts}"
    on.click={on.open()}
  >
    if mark != :untested { <MarkIcon mark={mark}/> }
  </button>
}

// The chart has no amounts, so it doesn't use the words that a mix's marks do.
table record_label(mark: Mark) -> Str {
  :failed   => "Only failures"
  :disputed => "Passes and failures"
  :untested => "No tests"
  :passed   => "Only passes"
}

pub view ChartKey(tested: Int, additives: Int) {
  live pairs = additives * (additives - 1) / 2

  <div class="chart-key">
    for mark in Mark.all {
      <div class="row">
        <span class="square swatch toned {mark.name}">
          if mark != :untested { <MarkIcon mark={mark}/> }
        </span>
        {record_label(mark)}
      </div>
    }
  </div>
  <p class="muted">"No tests yet for {@pairs - tested} of {@pairs.with_noun("pair", "pairs")}."</p>
}
