// The frame of every table of pairs: a mix's grid or the whole chart, on the screen or on paper.

pub data Part<T> { rows: List<T>, columns: List<T> }

// Each of the views draws its own `td` or `th`. `squares` draws a whole row's, since calling a view
// for each square makes a large chart slower to open.
pub view PairTable<T: Copy + Owned>(
  part: Part<T>,
  id_of: fn(T) -> Text,
  corner: view(),
  column_heading: view(T),
  row_heading: view(T),
  squares: view(T),
  ...table,
) {
  <table ...>
    <thead>
      <tr>
        corner()
        for column in part.columns key id_of(column) { column_heading(column) }
      </tr>
    </thead>
    <tbody>
      for row in part.rows key id_of(row) {
        <tr>
          row_heading(row)
          squares(row)
        </tr>
      }
    </tbody>
  </table>
}
