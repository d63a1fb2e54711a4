// Each function here says whether one change keeps one rule. state.stet lists them, and holds every
// change to them. They share nothing with access.stet, so a slip there can't loosen them too.
import time
import server/saved_state { Tx }
import ../share/name_matching
import ../share/pairs { Dose, Pair }
import ./roles { Role }
import ./state { BenchTest, JarKey, State, jar_key }

pub fn sets_only_own_name(before: State, after: State, tx: Tx) -> Bool {
  tx.role >= Role.lead.rank()
    or after.names.all_changes(before.names, (id, _, _) => id == tx.user_id)
}

// This passes over a name that's only respelled, so people who already share one keep it.
pub fn gives_nobody_a_taken_name(before: State, after: State) -> Bool {
  after.names.all_new_values(
    before.names,
    name => name_matching.key(name),
    key => after.names.count_by(it => it.name, key) <= 1,
  )
}

// ## The catalog

pub fn only_engineers_add(before: State, after: State, tx: Tx) -> Bool {
  is_untouched = after.additives.all_changes(before.additives, (_, _, _) => false)
    and after.fluids.all_changes(before.fluids, (_, _, _) => false)
  is_untouched or tx.role >= Role.engineer.rank()
}

pub fn only_leads_correct(before: State, after: State, tx: Tx) -> Bool {
  only_adds = after.additives.all_old_rows(before.additives, _ => false)
    and after.fluids.all_old_rows(before.fluids, _ => false)
  only_adds or tx.role >= Role.lead.rank()
}

pub fn keeps_units(before: State, after: State) -> Bool {
  after.additives.all_changes(before.additives, (_, was, now) => {
    was is none or now is none or was?.unit == now?.unit
  })
}

pub fn gives_no_name_twice(before: State, after: State) -> Bool {
  after.additives.all_new_values(
    before.additives,
    saved => name_matching.key(saved.name),
    key => after.additives.count_by(it => it.name, key)
      <= max(1, before.additives.count_by(it => it.name, key)),
  )
    and after.fluids.all_new_values(
      before.fluids,
      saved => name_matching.key(saved.name),
      key => after.fluids.count_by(it => it.name, key)
        <= max(1, before.fluids.count_by(it => it.name, key)),
    )
}

// The removals go by indexes, so this reads the rows themselves. It only does that on a removal.
pub fn keeps_what_is_used(before: State, after: State) -> Bool {
  after.additives.all_changes(
    before.additives,
    (id, _, now) => now is not none or not uses_additive(after, id),
  )
    and after.fluids.all_changes(
      before.fluids,
      (id, _, now) => now is not none or not uses_fluid(after, id),
    )
}

fn uses_additive(db: State, id: Str) -> Bool {
  db.tests.all().values().any(it => {
    it.pair.first.additive_id == id or it.pair.second.additive_id == id
  })
    or db.mixes.all().values().any(it => it.mix.doses.any(dose => dose.additive_id == id))
    or db.takings.all().values().any(it => {
      it.jar.first.additive_id == id or it.jar.second.additive_id == id
    })
}

fn uses_fluid(db: State, id: Str) -> Bool {
  db.tests.all().values().any(it => it.pair.fluid_id == id)
    or db.mixes.all().values().any(it => it.mix.fluid_id == id)
    or db.takings.all().values().any(it => it.jar.fluid_id == id)
}

// ## Bench tests

pub fn only_engineers_record(before: State, after: State, tx: Tx) -> Bool {
  after.tests.all_new_values(
    before.tests,
    saved => saved.author_id,
    author_id => { author_id == tx.user_id and tx.role >= Role.engineer.rank() },
  )
}

// All that can happen to a test is that it's retired, once.
pub fn keeps_every_test(before: State, after: State) -> Bool {
  after.tests.all_changes(before.tests, (_, was, now) => {
    earlier = was else return true
    later = now else return false
    earlier == BenchTest { ..later, retirement: none }
  })
}

pub fn only_author_or_lead_retires(before: State, after: State, tx: Tx) -> Bool {
  after.tests.all_changes(before.tests, (_, _, now) => {
    saved = now else return true
    retirement = saved.retirement else return true
    retirement.by_id == tx.user_id
      and (saved.author_id == tx.user_id or tx.role >= Role.lead.rank())
  })
}

pub fn stamps_tests_with_the_time(before: State, after: State, tx: Tx) -> Bool {
  after.tests.all_new_values(before.tests, saved => saved.recorded_at, at => at == tx.now)
}

// No clock on Earth is more than 14 hours ahead of UTC.
pub fn tests_are_in_the_past(before: State, after: State) -> Bool {
  after.tests.all_new_values(
    before.tests,
    saved => (saved.tested_on, saved.recorded_at),
    ((tested_on, recorded_at)) => tested_on <= time.date(recorded_at + 14h),
  )
}

pub fn new_tests_have_a_full_year(before: State, after: State) -> Bool {
  after.tests.all_new_values(before.tests, saved => saved.tested_on, day => day.year >= 1000)
}

pub fn tests_use_the_catalog(before: State, after: State) -> Bool {
  after.tests.all_new_values(
    before.tests,
    saved => saved.pair,
    pair => {
      pair.first.additive_id != pair.second.additive_id
        and after.additives.has(pair.first.additive_id)
        and after.additives.has(pair.second.additive_id)
        and after.fluids.has(pair.fluid_id)
    },
  )
}

// ## Saved mixes

pub fn only_owners_change_mixes(before: State, after: State, tx: Tx) -> Bool {
  after.mixes.all_changes(before.mixes, (_, was, now) => {
    was_own = was is none or was?.owner_id == tx.user_id
    saved = now else return was_own or tx.role >= Role.lead.rank()
    was_own and saved.owner_id == tx.user_id
  })
}

pub fn mixes_use_the_catalog(before: State, after: State) -> Bool {
  after.mixes.all_new_values(
    before.mixes,
    saved => saved.mix,
    mix => {
      after.fluids.has(mix.fluid_id)
        and mix.doses.all(dose => after.additives.has(dose.additive_id))
    },
  )
}

pub fn mixes_have_2_to_20_additives(before: State, after: State) -> Bool {
  after.mixes.all_new_values(
    before.mixes,
    saved => saved.mix,
    mix => 2 <= mix.doses.size <= 20 and not has_repeat(mix.doses),
  )
}

fn has_repeat(doses: [Dose]) -> Bool {
  claim result != doses.all_distinct(dose => dose.additive_id)

  for later, dose in doses {
    if doses[..later].any(earlier => earlier.additive_id == dose.additive_id) { return true }
  }

  false
}

pub fn keeps_to_100_mixes_each(before: State, after: State) -> Bool {
  after.mixes.all_new_values(
    before.mixes,
    saved => saved.owner_id,
    owner_id => after.mixes.count_by(it => it.owner, owner_id) <= 100,
  )
}

// ## Taken jars

// A taking is never edited, so it keeps its amounts and can't pass to someone else.
pub fn only_engineers_take_jars(before: State, after: State, tx: Tx) -> Bool {
  after.takings.all_changes(before.takings, (_, was, now) => {
    saved = now else return true
    was is none
      and saved.taker_id == tx.user_id
      and saved.taken_at == tx.now
      and tx.role >= Role.engineer.rank()
  })
}

pub fn keeps_to_50_jars_each(before: State, after: State) -> Bool {
  after.takings.all_new_values(
    before.takings,
    saved => saved.taker_id,
    taker_id => after.takings.count_by(it => it.taker, taker_id) <= 50,
  )
}

pub fn only_taker_or_lead_releases(before: State, after: State, tx: Tx) -> Bool {
  after.takings.all_changes(before.takings, (key, was, _) => {
    saved = was else return true
    saved.taker_id == tx.user_id or tx.role >= Role.lead.rank() or records(before, after, key)
  })
}

// Whether the change adds a test of this jar.
fn records(before: State, after: State, key: JarKey) -> Bool {
  not after.tests.all_changes(before.tests, (_, was, now) => {
    saved = now else return true
    was is not none or jar_key(saved.pair) != key
  })
}

pub fn tests_end_takings(before: State, after: State) -> Bool {
  after.tests.all_new_values(
    before.tests,
    saved => saved.pair,
    pair => not after.takings.has(jar_key(pair)),
  )
}

// A key has one row, and this leaves each jar one key that it can be under.
pub fn takings_are_under_their_jars(before: State, after: State) -> Bool {
  after.takings.all_changes(before.takings, (key, _, now) => {
    Pair { fluid_id, first, second } = (now else return true).jar
    first.additive_id < second.additive_id
      and key
        == (
          fluid_id,
          first.additive_id,
          second.additive_id,
          first.amount.units,
          second.amount.units,
        )
  })
}

pub fn takings_use_the_catalog(before: State, after: State) -> Bool {
  after.takings.all_new_values(
    before.takings,
    saved => saved.jar,
    jar => {
      after.additives.has(jar.first.additive_id)
        and after.additives.has(jar.second.additive_id)
        and after.fluids.has(jar.fluid_id)
    },
  )
}

// ## Amounts

pub fn percentages_are_possible(before: State, after: State) -> Bool {
  after.tests.all_new_values(
    before.tests,
    saved => saved.pair,
    pair => not is_over_100_percent(after, pair.first)
      and not is_over_100_percent(after, pair.second),
  )
    and after.mixes.all_new_values(
      before.mixes,
      saved => saved.mix,
      mix => not mix.doses.any(dose => is_over_100_percent(after, dose)),
    )
}

fn is_over_100_percent(db: State, dose: Dose) -> Bool {
  db.additives.get(dose.additive_id)?.unit == :percent_by_volume and dose.amount > 100
}

pub fn percentages_total_100_at_most(before: State, after: State) -> Bool {
  after.mixes.all_changes(before.mixes, (_, _, now) => {
    saved = now else return true
    saved.mix.doses.sum(dose => thousandths_of_a_percent(after, dose)) <= 100_000
  })
}

pub fn new_tests_total_100_percent_at_most(before: State, after: State) -> Bool {
  after.tests.all_new_values(
    before.tests,
    saved => saved.pair,
    pair => thousandths_of_a_percent(after, pair.first)
        + thousandths_of_a_percent(after, pair.second)
      <= 100_000,
  )
}

fn thousandths_of_a_percent(db: State, dose: Dose) -> Int {
  if db.additives.get(dose.additive_id)?.unit == :percent_by_volume { dose.amount.units } else { 0 }
}
