// Checking a planned mix against the tests on record.
part checking_lemmas

import calls
import time
import server/backend { User }
import ../share/dates { FullDate }
import ../share/mark_claims { is_covering_pass, is_two_additives }
import ../share/marks { Bearing, Verdict, judge }
import ../share/pairs { Pair }
import ../share/plans { Cell, Grid, Plan, max_additives }
import ./bench { Report }
import ./catalog
import ./mix_claims {
  are_true_cells, is_true_grid, has_failure, has_pass, has_true_counts, has_true_mark,
}
import ./state { BenchTest, State }
import ./validity { is_valid_plan }

// With `since`, passes that were tested before that day are left out.
export query grid(_: User, db: State, plan: Plan, since: FullDate? = none) -> Grid {
  claim succeeds == is_valid_plan(db, plan)
  claim if succeeds { is_true_grid(db, plan, result, since) }

  check_plan(db, plan)
  grid_for(db, plan, since)
}

pub fn check_plan(db: State, plan: Plan) {
  claim succeeds == is_valid_plan(db, plan)

  if not (2 <= plan.doses.size <= max_additives) {
    fail calls.invalid("A mix needs from 2 to {max_additives} additives.")
  }

  // Two small doses of one additive could each be covered when their sum isn't.
  if Set.of(plan.doses.map(dose => dose.additive_id)).size < plan.doses.size {
    fail calls.invalid("List each additive once, with its whole amount.")
  }

  _ = catalog.fluid(db, plan.fluid_id)
  for dose in plan.doses { catalog.check_dose(db, dose) }
}

pub fn grid_for(db: State, plan: Plan, since: time.Date? = none) -> Grid {
  claim if is_valid_plan(db, plan) { succeeds and is_true_grid(db, plan, result, since) }

  Grid {
    fluid: catalog.fluid(db, plan.fluid_id),
    portions: plan.doses.map(dose => catalog.portion(db, dose)),
    cells: cells_for(db, plan, since),
    since,
  }
}

pub fn cells_for(db: State, plan: Plan, since: time.Date? = none) -> List<Cell> {
  claim every later in 0..plan.doses.size {
    every earlier in 0..later {
      any cell in result {
        cell.pair
          == Pair { fluid_id: plan.fluid_id, first: plan.doses[earlier], second: plan.doses[later] }
      }
    }
  }

  claim every cell in result { cell.verdict == verdict_on(db, cell.pair, since) }
  claim if plan.has_each_additive_once() { are_true_cells(db, plan, result, since) }

  plan.pairs().map(pair => Cell { pair, verdict: verdict_on(db, pair, since) })
}

// The claims are about every saved test, so they also show that the index misses none.
pub fn verdict_on(db: State, planned: Pair, since: time.Date? = none) -> Verdict {
  claim if is_two_additives(planned) { has_true_mark(db, planned, result, since) }
  claim if is_two_additives(planned) { has_true_counts(db, planned, result, since) }

  tests = db.tests_of(planned.first.additive_id, planned.second.additive_id)
  findings = tests.map(row => row.1.finding(since))
  verdict = judge(planned, findings)
  proof if is_two_additives(planned) {
    mark_claims.each_count_is_of_the_tests_behind_it(planned, findings)
    only_its_own_pair_can_dispute_a_jar(db, planned, planned, since)
    prove every row in db.tests.entries() {
      is_counted_pass(row.1.finding(since), planned, findings)
        == counts_as_pass(db, row.1, planned, since)
    } by {
      if row.1.pair.has_same_additives(planned) {
        only_its_own_pair_can_dispute_a_jar(db, planned, row.1.pair, since)
      }
    }

    other_pairs_count_for_nothing(db, planned, findings, db.tests.entries(), since)
    counts_show_what_exists(db, planned, verdict, since)
  }

  verdict
}

// ## Harm that must never happen

pub proof fn no_pair_is_passed_by_an_old_test(db: State, plan: Plan, since: time.Date) {
  require is_valid_plan(db, plan)

  claim every cell in cells_for(db, plan, since) {
    if cell.verdict.mark == :passed {
      any row in db.tests.entries() {
        row.1.tested_on >= since
          and is_covering_pass(row.1.finding(), cell.pair)
          and not has_failure(db, row.1.pair)
      }
    }
  }
}

pub proof fn no_date_makes_a_pair_look_safer(db: State, planned: Pair, since: time.Date) {
  require is_two_additives(planned)

  spec dated = verdict_on(db, planned, since)
  spec undated = verdict_on(db, planned)
  claim dated.failures == undated.failures and dated.stronger_failures == undated.stronger_failures
  claim if undated.mark is :failed | :disputed { dated.mark is :failed | :disputed }
  claim if dated.mark == :passed { undated.mark == :passed }
}
