// The whole chart's squares. Each pair appears twice, so that one row has all of an additive's.
import widgets/tooltips
import ../../share/marks { Mark }
import ../../share/materials { Additive, names_of }
import ../../src/chart { Chart, PairRecord }
import ./chart_records { both_ways, mark_of }
import ./mark_badges { MarkIcon, tests_behind }
import ./pair_sheet { HistorySheet }
import ./pair_table { PairTable, Part }
import ./printed_tables { PrintedChart }

pub view WallChart(shown: Chart, rows: [Additive], columns: [Additive]) {
  live records = both_ways(shown.records)
  var opened: (Additive, Additive)? = none

  <div class="scroller screen-only">
    <PairTable class="wall" aria-label="Every pair in {shown.fluid.name}" columns={columns}>
      view corner() { <td class="corner"></td> }
      view column_heading(column) { <th scope="col"><span>{column.name}</span></th> }
      for row in rows {
        <tr>
          <th scope="row">{row.name}</th>
          for column in columns {
            <td>
              if column.id != row.id {
                record = @records.get((row.id, column.id))
                mark = mark_of(record)
                label = "{names_of(row, column)}: {counts_in(record)}"
                <button
                  class="plain square toned {mark.name}"
                  aria-label={label}
                  data-tip={label}
                  on.click={@opened = (row, column)}
                >
                  if mark != :untested { <MarkIcon mark={mark}/> }
                </button>
              }
            </td>
          }
        </tr>
      }
    </PairTable>
  </div>
  <PrintedChart fluid={shown.fluid} whole={Part { rows, columns }} records={@records}/>
  <tooltips.Tooltips/>
  if @opened is some((first, second)) {
    <HistorySheet fluid={shown.fluid} first={first} second={second} on.close={@opened = none}/>
  }
}

fn counts_in(record: PairRecord?) -> Text {
  if record is some(found) { tests_behind(found.passes, found.failures) } else { "no tests" }
}

// The chart has no amounts, so it doesn't use the words that a mix's marks do.
table record_label(mark: Mark) -> Str {
  :failed   => "Only failures"
  :disputed => "Passes and failures"
  :untested => "No tests"
  :passed   => "Only passes"
}

pub view ChartKey(tested: Int, additives: Int) {
  live pairs = additives * (additives - 1) / 2

  <div class="chart-key">
    for mark in Mark.all {
      <div class="row">
        <span class="square swatch toned {mark.name}">
          if mark != :untested { <MarkIcon mark={mark}/> }
        </span>
        {record_label(mark)}
      </div>
    }
  </div>
  <p class="muted">"No tests yet for {@pairs - tested} of {@pairs.with_noun("pair", "pairs")}."</p>
}
