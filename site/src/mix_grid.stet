// The grid of a mix's pairs.
import ../../share/grids { Cell, Grid }
import ../../share/marks { Verdict }
import ../../share/materials { Portion }
import ./mark_badges { MarkIcon, tests_behind }
import ./open_pairs { OpenPairs }
import ./pair_sheet { EvidenceButton }
import ./paper { Part, PartNumber, parts_of, places_for }

// Each pair appears once, so the grid is a triangle.
pub view PairGrid(grid: Grid) {
  <div class="scroller">
    <PairTable class="pairs" grid={grid} part={triangle(grid)}>
      view square(cell) {
        <EvidenceButton class="plain cell toned {cell.verdict.mark.name}" grid={grid} cell={cell}>
          <span class="sr-only">"{grid.names_in(cell)}: "</span>
          <Face verdict={cell.verdict}/>
        </EvidenceButton>
      }
    </PairTable>
  </div>
  <div class="paper-only">
    parts = printed_parts(grid)
    for i, part in parts key i {
      <PairTable class="printed" grid={grid} part={part}>
        view corner() { <PartNumber index={i} count={parts.size}/> }
        view square(cell) {
          <div class="tile toned {cell.verdict.mark.name}"><Face verdict={cell.verdict}/></div>
        }
      </PairTable>
    }
  </div>
  <p class="muted screen-only">"Choose a square to see the tests behind its mark."</p>
  <OpenPairs grid={grid}/>
}

fn triangle(grid: Grid) -> Part<Portion> {
  Part { rows: grid.portions[1..], columns: grid.portions[..grid.portions.size - 1] }
}

// With the sizes in mix_grid.css, this many places fit along a sheet's shorter side.
fn printed_parts(grid: Grid) -> List<Part<Portion>> {
  Part { rows, columns } = triangle(grid)
  parts = parts_of(rows, columns, down: 7, across: 5, places: it => places_for(it.additive.name))
  parts.map(part => without_empty_lines(part, grid)).filter(part => not part.rows.is_empty())
}

fn without_empty_lines(part: Part<Portion>, grid: Grid) -> Part<Portion> {
  Part { rows, columns } = part
  Part {
    rows: rows.filter(row => columns.any(column => grid.cell_for(column, row) is not none)),
    columns: columns.filter(column => rows.any(row => grid.cell_for(column, row) is not none)),
  }
}

view PairTable(grid: Grid, part: Part<Portion>, corner: view(), square: view(Cell), ...table) {
  <table aria-label="Pairs in {grid.fluid.name}" ...>
    <thead>
      <tr>
        <td class="corner">"In {grid.fluid.name}" corner()</td>
        for column in part.columns key column.additive.id {
          <PortionHeader portion={column} scope="col"/>
        }
      </tr>
    </thead>
    <tbody>
      for row in part.rows key row.additive.id {
        <tr>
          <PortionHeader portion={row} scope="row"/>
          for column in part.columns key column.additive.id {
            if grid.cell_for(column, row) is some(cell) { <td>square(cell)</td> }
          }
        </tr>
      }
    </tbody>
  </table>
}

view PortionHeader(portion: Portion, ...th) {
  <th ...>"{portion.additive.name} "<small>{portion.measure()}</small></th>
}

view Face(verdict: Verdict) {
  <strong><MarkIcon mark={verdict.mark}/>{verdict.mark.label}</strong>
  <small>{tests_behind(verdict.passes, verdict.failures)}</small>
  if is_flagged(verdict) { <small class="flag">"Stronger mix failed"</small> }
}

fn is_flagged(verdict: Verdict) -> Bool { verdict.stronger_failures > 0 and verdict.failures == 0 }
