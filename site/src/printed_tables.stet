// A mix's grid and the whole chart, as they're printed. These are always drawn, though only paper
// shows them, so that a print never waits on the script.
import ../../share/grids { Grid }
import ../../share/materials { Additive, Fluid, Portion }
import ./chart_records { Records, mark_of }
import ./mark_badges { MarkIcon }
import ./mix_grid { GridTable, Tile, triangle }
import ./pair_table { PairTable, Part }
import ./paper { Sizes, chart_sizes, grid_sizes, name_points, places_for, split }

pub view PrintedGrid(grid: Grid) {
  <OnPaper sizes={grid_sizes}>
    parts = grid_parts(grid)
    for i, part in parts key i {
      <GridTable class="printed grid-part" grid={grid} part={part}>
        view caption() { <PartNumber index={i} count={parts.size}/> }
        view face(cell) { <Tile verdict={cell.verdict}/> }
      </GridTable>
    }
  </OnPaper>
}

// Half of a grid is empty, and isn't printed.
fn grid_parts(grid: Grid) -> List<Part<Portion>> {
  parts = split(triangle(grid), grid_sizes, it => places_for(it.additive.name))
  parts.map(part => without_empty_lines(part, grid)).filter(part => not part.rows.is_empty())
}

fn without_empty_lines(part: Part<Portion>, grid: Grid) -> Part<Portion> {
  Part { rows, columns } = part
  Part {
    rows: rows.filter(row => columns.any(column => grid.cell_for(column, row) is not none)),
    columns: columns.filter(column => rows.any(row => grid.cell_for(column, row) is not none)),
  }
}

pub view PrintedChart(fluid: Fluid, whole: Part<Additive>, records: Records) {
  <OnPaper sizes={chart_sizes}>
    parts = split(whole, chart_sizes, it => places_for(it.name))
    for i, part in parts key i {
      <PairTable class="printed chart-part" columns={part.columns}>
        view corner() {
          <td class="corner">"In {fluid.name}"<PartNumber index={i} count={parts.size}/></td>
        }
        view column_heading(column) {
          <th style.width="{places_for(column.name) * chart_sizes.place_width}px">
            <span>{column.name}</span>
          </th>
        }
        for row in part.rows {
          <tr>
            <th>{row.name}</th>
            for column in part.columns {
              mark = mark_of(records.get((row.id, column.id)))
              <td class={if column.id != row.id { "toned {mark.name}" }}>
                if mark != :untested { <MarkIcon mark={mark}/> }
              </td>
            }
          </tr>
        }
      </PairTable>
    }
  </OnPaper>
}

// This gives the style sheet its sizes.
view OnPaper(sizes: Sizes, children: view()) {
  <div
    class="paper-only"
    style.--name-size="{name_points}pt"
    style.--heading-width="{sizes.heading_width}px"
    style.--heading-height="{sizes.heading_height}px"
    style.--place-width="{sizes.place_width}px"
    style.--square-height="{sizes.square_height}px"
  >
    children()
  </div>
}

// Without this, one sheet could be taken for the whole.
view PartNumber(index: Int, count: Int) {
  if count > 1 { <small>" Part {index + 1} of {count}"</small> }
}
