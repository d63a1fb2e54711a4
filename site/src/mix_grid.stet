// The grid of a mix's pairs.
import ../../share/grids { Cell, Grid }
import ../../share/marks { Verdict }
import ../../share/materials { Portion }
import ./mark_badges { MarkIcon, tests_behind }
import ./pair_sheet { EvidenceButton }
import ./pair_table { PairTable, Part }

pub view PairGrid(grid: Grid) {
  <div class="scroller">
    <GridTable class="pairs" grid={grid} part={triangle(grid)}>
      view face(cell) {
        <EvidenceButton class="plain cell toned {cell.verdict.mark.name}" grid={grid} cell={cell}>
          <span class="sr-only">"{grid.names_in(cell)}: "</span>
          <Face verdict={cell.verdict}/>
        </EvidenceButton>
      }
    </GridTable>
  </div>
}

// Each pair appears once, so the grid is a triangle.
pub fn triangle(grid: Grid) -> Part<Portion> {
  Part { rows: grid.portions[1..], columns: grid.portions[..grid.portions.size - 1] }
}

// `caption` goes in the corner, and `face` in each square.
pub view GridTable(grid: Grid, part: Part<Portion>, caption: view(), face: view(Cell), ...table) {
  <PairTable aria-label="Pairs in {grid.fluid.name}" columns={part.columns} ...>
    view corner() { <td class="corner">"In {grid.fluid.name}" caption()</td> }
    view column_heading(column) { <PortionHeader portion={column} scope="col"/> }
    for row in part.rows key row.additive.id {
      <tr>
        <PortionHeader portion={row} scope="row"/>
        for column in part.columns key column.additive.id {
          if grid.cell_for(column, row) is some(cell) { <td>face(cell)</td> }
        }
      </tr>
    }
  </PairTable>
}

view PortionHeader(portion: Portion, ...th) {
  <th ...>"{portion.additive.name} "<small>{portion.measure()}</small></th>
}

// A square that can't be pressed.
pub view Tile(verdict: Verdict) {
  <div class="tile toned {verdict.mark.name}"><Face verdict={verdict}/></div>
}

view Face(verdict: Verdict) {
  <strong><MarkIcon mark={verdict.mark}/>{verdict.mark.label}</strong>
  <small>{tests_behind(verdict.passes, verdict.failures)}</small>
  if is_flagged(verdict) { <small class="flag">"Stronger mix failed"</small> }
}

fn is_flagged(verdict: Verdict) -> Bool { verdict.stronger_failures > 0 and verdict.failures == 0 }
