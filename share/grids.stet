// The grid of a mix's pairs, and how their marks add up.
import time
import ./marks { Mark, Verdict }
import ./materials { Fluid, Portion, names_of }
import ./mix { additive_ids }
import ./pairs { Dose, Pair }

pub data Cell { pair: Pair, verdict: Verdict }

// No pass that was tested before `since` is counted in the cells.
pub data Grid { fluid: Fluid, portions: List<Portion>, cells: List<Cell>, since: time.Date? }

pub fn Grid.cell_for(self, earlier: Portion, later: Portion) -> Cell? {
  spec ids = (earlier.additive.id, later.additive.id)
  claim if result is some(cell) {
    @cells.has(cell) and additive_ids(cell.pair) == ids
  } else {
    every cell in @cells { additive_ids(cell.pair) != ids }
  }

  @cells.first_where(cell => {
    cell.pair.first.additive_id == earlier.additive.id
      and cell.pair.second.additive_id == later.additive.id
  })
}

pub fn Grid.portion(self, dose: Dose) -> Portion {
  @portions.first_where(it => it.additive.id == dose.additive_id)
    else panic("a grid's cells are made from its portions")
}

pub fn Grid.names_in(self, cell: Cell) -> Text {
  names_of(@portion(cell.pair.first).additive, @portion(cell.pair.second).additive)
}

pub data Tally { failed: Size, disputed: Size, untested: Size, passed: Size }

pub fn tally(cells: [Cell]) -> Tally {
  Tally {
    failed: cells.count(cell => cell.verdict.mark == :failed),
    disputed: cells.count(cell => cell.verdict.mark == :disputed),
    untested: cells.count(cell => cell.verdict.mark == :untested),
    passed: cells.count(cell => cell.verdict.mark == :passed),
  }
}

pub fn Tally.count(self, mark: Mark) -> Size {
  match mark {
    :failed => @failed
    :disputed => @disputed
    :untested => @untested
    :passed => @passed
  }
}

// A mix is only as good as its worst pair.
pub fn Tally.worst(self) -> Mark {
  Mark.all.first_where(mark => @count(mark) > 0) else :untested
}

pub proof fn a_mix_is_clear_only_if_every_pair_passed(cells: [Cell]) {
  claim (tally(cells).worst() == :passed)
    == (cells.size > 0 and every cell in cells { cell.verdict.mark == :passed })
}

spec fn has_mark(cells: [Cell], mark: Mark) -> Bool {
  any cell in cells { cell.verdict.mark == mark }
}

pub proof fn the_worst_pair_decides_the_headline(cells: [Cell]) {
  spec worst = tally(cells).worst()
  claim (worst == :failed) == has_mark(cells, :failed)
  claim (worst == :disputed) == (has_mark(cells, :disputed) and not has_mark(cells, :failed))
}

pub proof fn a_tally_counts_each_pair_once(cells: [Cell], mark: Mark) {
  spec counts = tally(cells)
  claim counts.count(mark) == cells.count(cell => cell.verdict.mark == mark)
  claim counts.failed + counts.disputed + counts.untested + counts.passed == cells.size
}
