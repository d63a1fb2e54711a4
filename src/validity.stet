// What's true of all the saved rows at once. state.stet proves that every change keeps it true, and
// that the server doesn't start on rows that break it, so a claim about a reply can rest on it.
import ../share/mark_claims { is_two_additives }
import ../share/pairs { Dose, Pair }
import ../share/plans { Plan }
import ./state { State }

spec fn is_valid_dose(db: State, dose: Dose) -> Bool {
  db.additives.row(dose.additive_id) is some(additive)
    and (additive.unit != :percent_by_volume or dose.amount <= 100)
}

pub spec fn is_valid_pair(db: State, pair: Pair) -> Bool {
  is_two_additives(pair)
    and db.fluids.row(pair.fluid_id) is not none
    and is_valid_dose(db, pair.first)
    and is_valid_dose(db, pair.second)
}

pub spec fn is_valid_plan(db: State, plan: Plan) -> Bool {
  2 <= plan.doses.size <= 20
    and plan.has_each_additive_once()
    and db.fluids.row(plan.fluid_id) is not none
    and every dose in plan.doses { is_valid_dose(db, dose) }
}

pub spec fn is_valid(db: State) -> Bool {
  (every number: Int {
    if db.tests.row(number) is some(saved) { is_valid_pair(db, saved.pair) }
  })
    and every id: Text {
      if db.mixes.row(id) is some(saved) { is_valid_plan(db, saved.plan) }
    }
}

pub proof fn a_new_server_is_valid() { claim is_valid(State {}) }
