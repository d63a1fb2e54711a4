// Checking a planned mix against the tests on record.
import calls
import server/backend { User }
import ../share/mark_claims { is_covering_pass, is_relevant_failure, is_two_additives }
import ../share/marks { Bearing, Verdict, judge }
import ../share/pairs { Pair }
import ../share/plans { Cell, Grid, Plan, max_additives }
import ./bench { Report }
import ./catalog
import ./state { State, pair_key }
import ./validity { is_valid_plan }

export query grid(_: User, db: State, plan: Plan) -> Grid {
  check_plan(db, plan)
  grid_for(db, plan)
}

pub fn check_plan(db: State, plan: Plan) {
  claim succeeds == is_valid_plan(db, plan)

  if not (2 <= plan.doses.size <= max_additives) {
    fail calls.invalid("A mix needs from 2 to {max_additives} additives.")
  }

  // Two small doses of one additive could each be covered when their sum isn't.
  if Set.of(plan.doses.map(dose => dose.additive_id)).size < plan.doses.size {
    fail calls.invalid("List each additive once, with its whole amount.")
  }

  _ = catalog.fluid(db, plan.fluid_id)
  for dose in plan.doses { catalog.check_dose(db, dose) }
}

pub fn grid_for(db: State, plan: Plan) -> Grid {
  Grid {
    fluid: catalog.fluid(db, plan.fluid_id),
    portions: plan.doses.map(dose => catalog.portion(db, dose)),
    cells: cells_for(db, plan),
  }
}

pub fn cells_for(db: State, plan: Plan) -> List<Cell> {
  claim every later in 0..plan.doses.size {
    every earlier in 0..later {
      any cell in result {
        cell.pair
          == Pair { fluid_id: plan.fluid_id, first: plan.doses[earlier], second: plan.doses[later] }
      }
    }
  }

  claim every cell in result { cell.verdict == verdict_on(db, cell.pair) }

  plan.pairs().map(pair => Cell { pair, verdict: verdict_on(db, pair) })
}

// The claims are about every saved test, so they also show that the index misses none.
fn verdict_on(db: State, planned: Pair) -> Verdict {
  spec has_pass = any number: Int {
    db.tests.row(number) is some(saved) and is_covering_pass(saved.finding(), planned)
  }

  spec has_failure = any number: Int {
    db.tests.row(number) is some(saved) and is_relevant_failure(saved.finding(), planned)
  }

  claim if is_two_additives(planned) { (result.mark is :passed | :disputed) == has_pass }
  claim if is_two_additives(planned) { (result.mark is :failed | :disputed) == has_failure }

  key = pair_key(planned.first.additive_id, planned.second.additive_id)
  tests = db.tests.all_with_key(it => it.additives, key).values()
  judge(planned, tests.map(saved => saved.finding()))
}
