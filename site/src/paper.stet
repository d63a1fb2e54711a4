// Paper can't scroll, so a table of pairs is printed in parts, each of which fits on a sheet.
import ./pair_table { Part }

// How many places a row or a column takes. A place is sure to hold a name of 24 letters.
pub fn places_for(name: Str) -> Int { name.char_count().ceil_div(24) }

// A part has room for so many places `down` and `across`.
pub fn parts_of<T: Copy + Equal + Owned>(
  rows: [T],
  columns: [T],
  down: Int,
  across: Int,
  places: fn(T) -> Int,
) -> List<Part<T>> {
  claim every row in rows {
    every column in columns {
      any part in result { part.rows.has(row) and part.columns.has(column) }
    }
  }

  column_runs = runs_of(columns, across, places)
  runs_of(rows, down, places).flat_map(some_rows => {
    column_runs.map(some_columns => Part { rows: some_rows, columns: some_columns })
  })
}

fn runs_of<T: Copy + Equal + Owned>(items: [T], room: Int, places: fn(T) -> Int) -> List<List<T>> {
  claim every item in items {
    any run in result { run.has(item) }
  }

  var runs = List<List<T>>(), used = 0
  for item in items {
    if runs.is_empty() or used + places(item) > room {
      runs.push([])
      used = 0
    }

    runs[runs.size - 1].push(item)
    used += places(item)
  }

  runs
}

// Without this, one sheet could be taken for the whole.
pub view PartNumber(index: Int, count: Int) {
  if count > 1 { <small>" Part {index + 1} of {count}"</small> }
}
