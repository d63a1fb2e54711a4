// All that's shown of a mix's pairs, below its summary.
import ../../share/grids { Grid }
import ./mix_grid { PairGrid }
import ./open_pairs { OpenPairs }
import ./printed_tables { PrintedGrid }

pub view MixPairs(grid: Grid) {
  <PairGrid grid={grid}/>
  <PrintedGrid grid={grid}/>
  <p class="muted screen-only">"Choose a square to see the tests behind its mark."</p>
  <OpenPairs grid={grid}/>
}
