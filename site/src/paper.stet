// Paper can't scroll, so a table of pairs is printed in parts, each of which fits on a sheet. The
// sizes that make it fit are here, and printed_tables.stet draws with them. Lengths are in pixels,
// since paper doesn't grow with the reader's text.
import ./pair_table { Part }

// What's left of A4's shorter side inside margins of half an inch. A part that's no wider or taller
// than this fits on Letter or A4, either way up.
const sheet_side = 697

// A row or a column takes one place or more. A place is sure to hold this many letters of a name,
// however wide they are, at this size of type.
const letters_per_place = 24
pub const name_points = 8

pub fn places_for(name: Str) -> Int { name.char_count().ceil_div(letters_per_place) }

// The rows' headings take `heading_width`, and the columns' up to `heading_height`. The rest of a
// sheet is for places. A row is only as tall as its square, unless its name needs more.
pub data Sizes {
  heading_width: Int,
  heading_height: Int,
  place_width: Int,
  place_height: Int,
  square_height: Int,
}

// A place holds five lines of a name, and then its amount. A sheet has 7 down and 5 across.
pub const grid_sizes = Sizes {
  heading_width: 128,
  heading_height: 164,
  place_width: 112,
  place_height: 76,
  square_height: 60,
}

// A place holds three lines of a name, which is turned in a column. A sheet has 14 each way.
pub const chart_sizes = Sizes {
  heading_width: 168,
  heading_height: 164,
  place_width: 37,
  place_height: 37,
  square_height: 26,
}

pub fn split<T: Copy + Equal + Owned>(
  whole: Part<T>,
  sizes: Sizes,
  places: fn(T) -> Int,
) -> List<Part<T>> {
  claim every row in whole.rows {
    every column in whole.columns {
      any part in result { part.rows.has(row) and part.columns.has(column) }
    }
  }

  down = (sheet_side - sizes.heading_height) / sizes.place_height
  across = (sheet_side - sizes.heading_width) / sizes.place_width
  column_runs = runs_of(whole.columns, across, places)
  runs_of(whole.rows, down, places).flat_map(some_rows => {
    column_runs.map(some_columns => Part { rows: some_rows, columns: some_columns })
  })
}

fn runs_of<T: Copy + Equal + Owned>(items: [T], room: Int, places: fn(T) -> Int) -> List<List<T>> {
  claim every item in items {
    any run in result { run.has(item) }
  }

  var runs = List<List<T>>(), used = 0
  for item in items {
    if runs.is_empty() or used + places(item) > room {
      runs.push([])
      used = 0
    }

    runs[runs.size - 1].push(item)
    used += places(item)
  }

  runs
}
