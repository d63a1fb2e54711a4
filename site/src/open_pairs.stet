// The list of a mix's pairs that haven't passed, worst first.
import ../../share/grids { Grid }
import ./mark_badges { MarkBadge }
import ./pair_sheet { EvidenceButton }

// A wide grid runs off a phone, and could take a failure with it.
pub view OpenPairs(grid: Grid) {
  live cells =
    grid.cells.filter(it => it.verdict.mark != :passed).sorted_by(it => Int(it.verdict.mark))

  if not @cells.is_empty() {
    <section class="open-pairs">
      <h2>"Pairs that haven't passed"</h2>
      <ul>
        for cell in @cells key "{cell.pair.first.additive_id} {cell.pair.second.additive_id}" {
          <li>
            <MarkBadge mark={cell.verdict.mark}/>
            <EvidenceButton class="link" grid={grid} cell={cell}>
              {grid.names_in(cell)}
            </EvidenceButton>
          </li>
        }
      </ul>
    </section>
  }
}
