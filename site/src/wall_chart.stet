// The whole chart's squares. Each pair appears twice, so that one row has all of an additive's.
import widgets/tooltips
import ../../share/marks { Mark, mark_for }
import ../../share/materials { Additive, names_of }
import ../../src/chart { Chart, PairRecord }
import ./mark_badges { MarkIcon, tests_behind }
import ./pair_sheet { HistorySheet }
import ./paper { Part, PartNumber, parts_of, places_for }

pub view WallChart(shown: Chart, rows: [Additive], columns: [Additive]) {
  live records = both_ways(shown.records)
  var opened: (Additive, Additive)? = none

  <div class="scroller screen-only">
    <table class="wall" aria-label="Every pair in {shown.fluid.name}">
      <thead>
        <tr>
          <td></td>
          for column in columns { <th scope="col"><span>{column.name}</span></th> }
        </tr>
      </thead>
      <tbody>
        for row in rows {
          <tr>
            <th scope="row">{row.name}</th>
            for column in columns {
              <td>
                if column.id != row.id {
                  <Square
                    names={names_of(row, column)}
                    record={@records.get((row.id, column.id))}
                    on.open={@opened = (row, column)}
                  />
                }
              </td>
            }
          </tr>
        }
      </tbody>
    </table>
  </div>
  <div class="paper-only">
    // With the sizes in wall_chart.css, this many places fit along a sheet's shorter side.
    parts = parts_of(rows, columns, down: 14, across: 14, places: it => places_for(it.name))
    for i, part in parts key i {
      <PrintedPart part={part} records={@records}>
        "In {shown.fluid.name}"<PartNumber index={i} count={parts.size}/>
      </PrintedPart>
    }
  </div>
  <tooltips.Tooltips/>
  if @opened is some((first, second)) {
    <HistorySheet fluid={shown.fluid} first={first} second={second} on.close={@opened = none}/>
  }
}

// `children` go in its corner.
view PrintedPart(part: Part<Additive>, records: Map<(Text, Text), PairRecord>, children: view()) {
  <table class="printed">
    <thead>
      <tr>
        <td class="corner">children()</td>
        for column in part.columns {
          <th style.width="{places_for(column.name) * 37}px"><span>{column.name}</span></th>
        }
      </tr>
    </thead>
    <tbody>
      for row in part.rows {
        <tr>
          <th>{row.name}</th>
          for column in part.columns {
            mark = mark_of(records.get((row.id, column.id)))
            <td class={if column.id != row.id { "toned {mark.name}" }}>
              if mark != :untested { <MarkIcon mark={mark}/> }
            </td>
          }
        </tr>
      }
    </tbody>
  </table>
}

fn mark_of(record: PairRecord?) -> Mark {
  mark_for((record?.passes else 0) > 0, (record?.failures else 0) > 0)
}

fn both_ways(records: [PairRecord]) -> Map<(Text, Text), PairRecord> {
  var by_ids = Map<(Text, Text), PairRecord>()
  for record in records {
    by_ids[(record.one_id, record.other_id)] = record
    by_ids[(record.other_id, record.one_id)] = record
  }

  by_ids
}

view Square(names: Str, record: PairRecord?, on.open) {
  mark = mark_of(record)
  counts = if record is some(found) {
    tests_behind(found.passes, found.failures)
  } else {
    "no tests"
  }

  <button
    class="plain square toned {mark.name}"
    aria-label="{names}: {counts}"
    data-tip="{names}: {counts}"
    on.click={on.open()}
  >
    if mark != :untested { <MarkIcon mark={mark}/> }
  </button>
}

// The chart has no amounts, so it doesn't use the words that a mix's marks do.
table record_label(mark: Mark) -> Str {
  :failed   => "Only failures"
  :disputed => "Passes and failures"
  :untested => "No tests"
  :passed   => "Only passes"
}

pub view ChartKey(tested: Int, additives: Int) {
  live pairs = additives * (additives - 1) / 2

  <div class="chart-key">
    for mark in Mark.all {
      <div class="row">
        <span class="square swatch toned {mark.name}">
          if mark != :untested { <MarkIcon mark={mark}/> }
        </span>
        {record_label(mark)}
      </div>
    }
  </div>
  <p class="muted">"No tests yet for {@pairs - tested} of {@pairs.with_noun("pair", "pairs")}."</p>
}
