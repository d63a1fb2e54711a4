// What the replies about a mix have to say, in terms of every saved test. Nothing here uses an
// index or the code that works out a mark. `since` is the Check screen's date, which no other has.
import time
import ../share/grids { Cell, Grid, tally }
import ../share/mark_claims { is_covering_pass, is_relevant_failure, is_stronger_failure }
import ../share/marks { Mark, Verdict }
import ../share/materials { Fluid, Portion }
import ../share/mix { Mix, additive_ids }
import ../share/pairs { Dose, Pair }
import ./state { BenchTest, SavedMix, State }

spec fn is_recent(saved: BenchTest, since: time.Date?) -> Bool {
  if since is some(day) { saved.tested_on >= day } else { true }
}

// Where no failure counts against the pair, a pass is left out if one counts against its own jar.
pub spec fn counts_as_pass(db: State, saved: BenchTest, planned: Pair, since: time.Date?) -> Bool {
  is_covering_pass(saved.finding(), planned)
    and is_recent(saved, since)
    and (has_failure(db, planned) or not has_failure(db, saved.pair))
}

pub spec fn has_pass(db: State, planned: Pair, since: time.Date?) -> Bool {
  any number: Int {
    db.tests.row(number) is some(saved) and counts_as_pass(db, saved, planned, since)
  }
}

pub spec fn has_failure(db: State, planned: Pair) -> Bool {
  any number: Int {
    db.tests.row(number) is some(saved) and is_relevant_failure(saved.finding(), planned)
  }
}

// Whether a mix has this pair, and no test speaks for it.
pub spec fn waits_on(db: State, saved: SavedMix, pair: Pair) -> Bool {
  saved.mix.has_pair(pair) and not has_pass(db, pair, since: none) and not has_failure(db, pair)
}

pub spec fn has_true_mark(db: State, planned: Pair, verdict: Verdict, since: time.Date?) -> Bool {
  (verdict.mark is :passed | :disputed) == has_pass(db, planned, since)
    and (verdict.mark is :failed | :disputed) == has_failure(db, planned)
}

pub spec fn has_true_counts(db: State, planned: Pair, verdict: Verdict, since: time.Date?) -> Bool {
  tests = db.tests.entries()
  verdict.passes == tests.count(row => counts_as_pass(db, row.1, planned, since))
    and verdict.failures == tests.count(row => is_relevant_failure(row.1.finding(), planned))
    and verdict.stronger_failures
      == tests.count(row => is_stronger_failure(row.1.finding(), planned))
}

// Each pair of the mix has just one cell, which is true, and there are no others.
pub spec fn are_true_cells(db: State, mix: Mix, cells: [Cell], since: time.Date?) -> Bool {
  (every later in 0..mix.doses.size {
    every earlier in 0..later {
      any cell in cells { cell.pair == pair_at(mix, earlier, later) }
    }
  })
    and cells.all_distinct(cell => additive_ids(cell.pair))
    and every cell in cells {
      mix.has_pair(cell.pair)
        and has_true_mark(db, cell.pair, cell.verdict, since)
        and has_true_counts(db, cell.pair, cell.verdict, since)
    }
}

pub spec fn pair_at(mix: Mix, earlier: Int, later: Int) -> Pair {
  require 0 <= earlier < later < mix.doses.size

  Pair { fluid_id: mix.fluid_id, first: mix.doses[earlier], second: mix.doses[later] }
}

pub spec fn shows_fluid(db: State, fluid: Fluid, id: Str) -> Bool {
  fluid.id == id and db.fluids.row(id)?.name == fluid.name
}

pub spec fn shows_dose(db: State, portion: Portion, dose: Dose) -> Bool {
  portion.additive.id == dose.additive_id
    and portion.amount == dose.amount
    and db.additives.row(dose.additive_id) is some(saved)
    and portion.additive.name == saved.name
    and portion.additive.unit == saved.unit
}

pub spec fn is_true_grid(db: State, mix: Mix, grid: Grid, since: time.Date?) -> Bool {
  shows_fluid(db, grid.fluid, mix.fluid_id)
    and grid.portions.size == mix.doses.size
    and (every i, dose in mix.doses { shows_dose(db, grid.portions[i], dose) })
    and grid.since == since
    and are_true_cells(db, mix, grid.cells, since)
}

// Whether any of the mix's pairs has or lacks a covering pass, and a relevant failure, as given.
spec fn any_pair(db: State, mix: Mix, pass: Bool, failure: Bool, since: time.Date?) -> Bool {
  any later in 0..mix.doses.size {
    any earlier in 0..later {
      has_pass(db, pair_at(mix, earlier, later), since) == pass
        and has_failure(db, pair_at(mix, earlier, later)) == failure
    }
  }
}

pub spec fn is_true_headline(db: State, mix: Mix, worst: Mark, since: time.Date?) -> Bool {
  if any_pair(db, mix, false, true, since) { return worst == :failed }
  if any_pair(db, mix, true, true, since) { return worst == :disputed }
  if any_pair(db, mix, false, false, since) { worst == :untested } else { worst == :passed }
}

// The page works out a grid's headline in this way, and the server does for its list.
pub proof fn true_cells_give_a_true_headline(
  db: State,
  mix: Mix,
  cells: [Cell],
  since: time.Date?,
) {
  require mix.doses.size >= 2 and are_true_cells(db, mix, cells, since)

  claim is_true_headline(db, mix, tally(cells).worst(), since)

  grids.the_worst_pair_decides_the_headline(cells)
  grids.a_mix_is_clear_only_if_every_pair_passed(cells)
  prove any_pair(db, mix, false, true, since) == any cell in cells { cell.verdict.mark == :failed }
  prove any_pair(db, mix, true, true, since) == any cell in cells { cell.verdict.mark == :disputed }
  prove any_pair(db, mix, false, false, since)
    == any cell in cells { cell.verdict.mark == :untested }
}
