// Checking a planned mix against the tests on record.
part checking_lemmas

import calls
import time
import server/backend { User }
import ../share/dates { FullDate }
import ../share/grids { Cell, Grid }
import ../share/mark_claims { is_covering_pass, is_two_additives }
import ../share/marks { Verdict, judge }
import ../share/mix { Mix, max_additives }
import ../share/pairs { Pair }
import ./bench
import ./catalog
import ./mix_claims {
  are_true_cells, is_true_grid, has_failure, has_pass, has_true_counts, has_true_mark,
}
import ./state { BenchTest, State }
import ./validity { is_valid_mix }

// With `since`, passes that were tested before that day are left out.
export query grid(_: User, db: State, plan: Mix, since: FullDate? = none) -> Grid {
  claim succeeds == is_valid_mix(db, plan)
  claim if succeeds { is_true_grid(db, plan, result, since) }

  check_mix(db, plan)
  grid_for(db, plan, since)
}

pub fn check_mix(db: State, mix: Mix) {
  claim succeeds == is_valid_mix(db, mix)

  if not (2 <= mix.doses.size <= max_additives) {
    fail calls.invalid("A mix needs from 2 to {max_additives} additives.")
  }

  // Two small doses of one additive could each be covered when their sum isn't.
  if Set.of(mix.doses.map(dose => dose.additive_id)).size < mix.doses.size {
    fail calls.invalid("List each additive once, with its whole amount.")
  }

  _ = catalog.fluid(db, mix.fluid_id)
  for dose in mix.doses { catalog.check_dose(db, dose) }
}

pub fn grid_for(db: State, mix: Mix, since: time.Date? = none) -> Grid {
  claim if is_valid_mix(db, mix) { succeeds and is_true_grid(db, mix, result, since) }

  Grid {
    fluid: catalog.fluid(db, mix.fluid_id),
    portions: mix.doses.map(dose => catalog.portion(db, dose)),
    cells: cells_for(db, mix, since),
    since,
  }
}

pub fn cells_for(db: State, mix: Mix, since: time.Date? = none) -> List<Cell> {
  claim every later in 0..mix.doses.size {
    every earlier in 0..later {
      any cell in result {
        cell.pair
          == Pair { fluid_id: mix.fluid_id, first: mix.doses[earlier], second: mix.doses[later] }
      }
    }
  }

  claim every cell in result { cell.verdict == verdict_on(db, cell.pair, since) }
  claim if mix.has_each_additive_once() { are_true_cells(db, mix, result, since) }

  mix.pairs().map(pair => Cell { pair, verdict: verdict_on(db, pair, since) })
}

// The claims are about every saved test, so they also show that the index misses none.
pub fn verdict_on(db: State, planned: Pair, since: time.Date? = none) -> Verdict {
  claim if is_two_additives(planned) { has_true_mark(db, planned, result, since) }
  claim if is_two_additives(planned) { has_true_counts(db, planned, result, since) }

  tests = db.tests_of(planned.first.additive_id, planned.second.additive_id)
  findings = tests.map(row => row.1.finding(since))
  verdict = judge(planned, findings)
  proof if is_two_additives(planned) {
    mark_claims.each_count_is_of_the_tests_behind_it(planned, findings)
    only_its_own_pair_can_dispute_a_jar(db, planned, planned, since)
    prove every row in db.tests.entries() {
      is_counted_pass(row.1.finding(since), planned, findings)
        == counts_as_pass(db, row.1, planned, since)
    } by {
      if row.1.pair.has_same_additives(planned) {
        only_its_own_pair_can_dispute_a_jar(db, planned, row.1.pair, since)
      }
    }

    other_pairs_count_for_nothing(db, planned, findings, db.tests.entries(), since)
    counts_show_what_exists(db, planned, verdict, since)
  }

  verdict
}

// ## Harm that must never happen

pub proof fn no_pair_is_passed_by_an_old_test(db: State, mix: Mix, since: time.Date) {
  require is_valid_mix(db, mix)

  claim every cell in cells_for(db, mix, since) {
    if cell.verdict.mark == :passed {
      any row in db.tests.entries() {
        row.1.tested_on >= since
          and is_covering_pass(row.1.finding(), cell.pair)
          and not has_failure(db, row.1.pair)
      }
    }
  }
}

pub proof fn no_date_makes_a_pair_look_safer(db: State, planned: Pair, since: time.Date) {
  require is_two_additives(planned)

  spec dated = verdict_on(db, planned, since)
  spec undated = verdict_on(db, planned)
  claim dated.failures == undated.failures and dated.stronger_failures == undated.stronger_failures
  claim if undated.mark is :failed | :disputed { dated.mark is :failed | :disputed }
  claim if dated.mark == :passed { undated.mark == :passed }
}
