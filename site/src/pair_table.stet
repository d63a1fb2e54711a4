// The frame of every table of pairs: a mix's grid or the whole chart, on the screen or on paper.

// A whole table's rows and columns, or those that are printed on one sheet.
pub data Part<T> { rows: List<T>, columns: List<T> }

// `children` are the rows. Calling a view for each would make a large chart slower to open.
pub view PairTable<T: Copy + Owned>(
  columns: [T],
  corner: view(),
  column_heading: view(T),
  children: view(),
  ...table,
) {
  <table ...>
    <thead>
      <tr>
        corner()
        for i, column in columns key i { column_heading(column) }
      </tr>
    </thead>
    <tbody>children()</tbody>
  </table>
}
