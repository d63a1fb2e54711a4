// The grid of a mix's pairs.
import ../../share/grids { Cell, Grid }
import ../../share/marks { Verdict }
import ../../share/materials { Portion }
import ./mark_badges { MarkIcon, tests_behind }
import ./open_pairs { OpenPairs }
import ./pair_sheet { EvidenceButton }
import ./pair_table { PairTable, Part }
import ./paper { PartNumber, parts_of, places_for }

// Each pair appears once, so the grid is a triangle.
pub view PairGrid(grid: Grid) {
  <div class="scroller">
    <GridTable class="pairs" grid={grid} part={triangle(grid)}>
      view face(cell) {
        <EvidenceButton class="plain cell toned {cell.verdict.mark.name}" grid={grid} cell={cell}>
          <span class="sr-only">"{grid.names_in(cell)}: "</span>
          <Face verdict={cell.verdict}/>
        </EvidenceButton>
      }
    </GridTable>
  </div>
  <div class="paper-only">
    parts = printed_parts(grid)
    for i, part in parts key i {
      <GridTable class="printed" grid={grid} part={part}>
        view caption() { <PartNumber index={i} count={parts.size}/> }
        view face(cell) {
          <div class="tile toned {cell.verdict.mark.name}"><Face verdict={cell.verdict}/></div>
        }
      </GridTable>
    }
  </div>
  <p class="muted screen-only">"Choose a square to see the tests behind its mark."</p>
  <OpenPairs grid={grid}/>
}

fn triangle(grid: Grid) -> Part<Portion> {
  Part { rows: grid.portions[1..], columns: grid.portions[..grid.portions.size - 1] }
}

// With the sizes in mix_grid.css, this many places fit along a sheet's shorter side.
fn printed_parts(grid: Grid) -> List<Part<Portion>> {
  Part { rows, columns } = triangle(grid)
  parts = parts_of(rows, columns, down: 7, across: 5, places: it => places_for(it.additive.name))
  parts.map(part => without_empty_lines(part, grid)).filter(part => not part.rows.is_empty())
}

fn without_empty_lines(part: Part<Portion>, grid: Grid) -> Part<Portion> {
  Part { rows, columns } = part
  Part {
    rows: rows.filter(row => columns.any(column => grid.cell_for(column, row) is not none)),
    columns: columns.filter(column => rows.any(row => grid.cell_for(column, row) is not none)),
  }
}

view GridTable(grid: Grid, part: Part<Portion>, caption: view(), face: view(Cell), ...table) {
  <PairTable aria-label="Pairs in {grid.fluid.name}" part={part} id_of={it => it.additive.id} ...>
    view corner() { <td class="corner">"In {grid.fluid.name}" caption()</td> }
    view column_heading(column) { <PortionHeader portion={column} scope="col"/> }
    view row_heading(row) { <PortionHeader portion={row} scope="row"/> }
    view squares(row) {
      for column in part.columns key column.additive.id {
        if grid.cell_for(column, row) is some(cell) { <td>face(cell)</td> }
      }
    }
  </PairTable>
}

view PortionHeader(portion: Portion, ...th) {
  <th ...>"{portion.additive.name} "<small>{portion.measure()}</small></th>
}

view Face(verdict: Verdict) {
  <strong><MarkIcon mark={verdict.mark}/>{verdict.mark.label}</strong>
  <small>{tests_behind(verdict.passes, verdict.failures)}</small>
  if is_flagged(verdict) { <small class="flag">"Stronger mix failed"</small> }
}

fn is_flagged(verdict: Verdict) -> Bool { verdict.stronger_failures > 0 and verdict.failures == 0 }
