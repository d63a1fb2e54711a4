// What's true of all the saved rows at once. state.stet proves that every change keeps it true, and
// that the server doesn't start on rows that break it, so a claim about a reply can rest on it.
import ../share/mark_claims { is_two_additives }
import ../share/mix { Mix }
import ../share/pairs { Dose, Pair }
import ./state { JarKey, State }

spec fn is_valid_dose(db: State, dose: Dose) -> Bool {
  db.additives.row(dose.additive_id) is some(additive)
    and (additive.unit != :percent_by_volume or dose.amount <= 100)
}

pub spec fn is_valid_pair(db: State, pair: Pair) -> Bool {
  is_two_additives(pair)
    and db.fluids.row(pair.fluid_id) is not none
    and is_valid_dose(db, pair.first)
    and is_valid_dose(db, pair.second)
}

pub spec fn is_valid_mix(db: State, mix: Mix) -> Bool {
  2 <= mix.doses.size <= 20
    and mix.has_each_additive_once()
    and db.fluids.row(mix.fluid_id) is not none
    and every dose in mix.doses { is_valid_dose(db, dose) }
}

// An earlier release saved mixes whose percentages total over 100, so those are still valid.
pub spec fn is_savable_mix(db: State, mix: Mix) -> Bool {
  is_valid_mix(db, mix) and mix.doses.sum(dose => thousandths_of_a_percent(db, dose)) <= 100_000
}

// The same goes for its tests.
pub spec fn is_recordable_pair(db: State, pair: Pair) -> Bool {
  is_valid_pair(db, pair)
    and thousandths_of_a_percent(db, pair.first) + thousandths_of_a_percent(db, pair.second)
      <= 100_000
}

spec fn thousandths_of_a_percent(db: State, dose: Dose) -> Int {
  if db.additives.row(dose.additive_id)?.unit == :percent_by_volume { dose.amount.units } else { 0 }
}

pub spec fn is_valid_taking(db: State, key: JarKey, jar: Pair) -> Bool {
  Pair { fluid_id, first, second } = jar
  first.additive_id < second.additive_id
    and key
      == (fluid_id, first.additive_id, second.additive_id, first.amount.units, second.amount.units)
    and db.fluids.row(fluid_id) is not none
    and db.additives.row(first.additive_id) is not none
    and db.additives.row(second.additive_id) is not none
}

pub spec fn is_valid(db: State) -> Bool {
  (every number: Int {
    if db.tests.row(number) is some(saved) { is_valid_pair(db, saved.pair) }
  })
    and (every id: Text {
      if db.mixes.row(id) is some(saved) { is_valid_mix(db, saved.mix) }
    })
    and every key: JarKey {
      if db.takings.row(key) is some(saved) { is_valid_taking(db, key, saved.jar) }
    }
}

pub proof fn a_new_server_is_valid() { claim is_valid(State {}) }

pub proof fn a_jar_has_one_taker_at_most(db: State, one_key: JarKey, other_key: JarKey) {
  require is_valid(db)

  claim if db.takings.row(one_key) is some(one) and db.takings.row(other_key) is some(other) {
    if one.jar == other.jar or one.jar == other.jar.swapped() { one_key == other_key }
  }
}
