// The list of additives and base fluids that tests and mixes choose from.
import calls { Edit, Seen }
import extra/text_order
import server/backend { Tx, User }
import ../share/materials { Additive, Catalog, Fluid, Name, Portion, Purpose, Unit }
import ../share/name_matching
import ../share/pairs { Dose, Thousandths, amount_text }
import ./access
import ./state { State }

export query list(_: User, db: State) -> Catalog { in_order(db) }

pub fn in_order(db: State) -> Catalog {
  var additives = db.additives.all().keys().map(id => additive(db, id))
  var fluids = db.fluids.all().keys().map(id => fluid(db, id))
  text_order.sort_by(edit additives, it => it.name)
  text_order.sort_by(edit fluids, it => it.name)
  Catalog { additives, fluids }
}

pub fn additive(db: State, id: Str) -> Additive {
  saved = db.additives.get(id) else fail calls.invalid("That additive is no longer in the catalog.")
  Additive { id, name: saved.name, purpose: saved.purpose, unit: saved.unit }
}

pub fn fluid(db: State, id: Str) -> Fluid {
  saved = db.fluids.get(id) else fail calls.invalid("That base fluid is no longer in the catalog.")
  Fluid { id, name: saved.name }
}

pub fn additive_named(db: State, name: Str) -> state.Additive? {
  db.additives.all_with_key(it => it.name, name_matching.key(name)).values().first()
}

pub fn fluid_named(db: State, name: Str) -> state.Fluid? {
  db.fluids.all_with_key(it => it.name, name_matching.key(name)).values().first()
}

pub fn portion(db: State, dose: Dose) -> Portion {
  Portion { additive: additive(db, dose.additive_id), amount: dose.amount }
}

pub fn check_dose(db: State, dose: Dose) {
  found = additive(db, dose.additive_id)
  if found.unit == :percent_by_volume and dose.amount > 100 {
    fail calls.invalid("{found.name} is a percentage, so it can't be over 100.")
  }
}

// Returns the total of the doses that are percentages, if that's over 100.
pub fn overfull_total(db: State, doses: [Dose]) -> Thousandths? {
  // The bench plan asks about thousands of jars, and this saves looking up most of their units.
  if doses.sum(dose => dose.amount.units) <= 100_000 { return none }

  var total: Thousandths = 0
  for dose in doses {
    if db.additives.get(dose.additive_id)?.unit == :percent_by_volume { total += dose.amount }
  }

  if total > 100 { total } else { none }
}

// `whole` says what the doses make up, for the message.
pub fn check_total(db: State, doses: [Dose], whole: Str) {
  total = overfull_total(db, doses) else return
  fail calls.invalid(
    "This {whole}'s percentages total {amount_text(total)}, and can't be over 100."
  )
}

// ## Changes

// What can be corrected later. The unit can't, since every amount on record is in it.
pub data Label { name: Name, purpose: Purpose }

export mutation add_additive(
  user: User,
  edit db: State,
  edit tx: Tx,
  name: Name,
  purpose: Purpose,
  unit: Unit,
) -> Text {
  claim every key: Text {
    db.additives.rows_with(it => it.name, key).size()
      <= max(1, (old db).additives.rows_with(it => it.name, key).size())
  }

  access.check_may_add_to_catalog(user)
  id = tx.new_id()
  check_additive_name(db, name)
  db.additives.insert(id, state.Additive { name, purpose, unit })
  id
}

export mutation relabel_additive(
  user: User,
  edit db: State,
  id: Text,
  change: Edit<Label>,
) -> Label {
  access.check_may_correct_catalog(user)
  saved = additive(db, id)
  label = change.over(Label { name: saved.name, purpose: saved.purpose })
  if name_matching.differ(saved.name, label.name) { check_additive_name(db, label.name) }
  db.additives.put(id, state.Additive {
    name: label.name,
    purpose: label.purpose,
    unit: saved.unit,
  })

  label
}

export mutation add_fluid(user: User, edit db: State, edit tx: Tx, name: Name) -> Text {
  claim every key: Text {
    db.fluids.rows_with(it => it.name, key).size()
      <= max(1, (old db).fluids.rows_with(it => it.name, key).size())
  }

  access.check_may_add_to_catalog(user)
  id = tx.new_id()
  check_fluid_name(db, name)
  db.fluids.insert(id, state.Fluid { name })
  id
}

export mutation rename_fluid(user: User, edit db: State, id: Text, change: Edit<Name>) -> Name {
  access.check_may_correct_catalog(user)
  saved = fluid(db, id)
  name = change.over(saved.name)
  if name_matching.differ(saved.name, name) { check_fluid_name(db, name) }
  db.fluids.put(id, state.Fluid { name })
  name
}

export mutation remove_additive(user: User, edit db: State, seen: Seen<Additive>) {
  access.check_may_correct_catalog(user)
  saved = additive(db, seen.value.id)
  seen.check_unchanged(saved)
  check_unused(db, saved.id, saved.name)
  db.additives.remove(saved.id)
}

export mutation remove_fluid(user: User, edit db: State, seen: Seen<Fluid>) {
  access.check_may_correct_catalog(user)
  saved = fluid(db, seen.value.id)
  seen.check_unchanged(saved)
  check_unused(db, saved.id, saved.name)
  db.fluids.remove(saved.id)
}

fn check_unused(db: State, id: Str, name: Str) {
  if db.uses_material(id) {
    fail calls.invalid("{name} has to stay, since a test or a saved mix uses it.")
  }

  if db.takings.count_by(it => it.material, id) > 0 {
    fail calls.invalid("{name} has to stay, since it's in a jar that someone has taken.")
  }
}

// A second entry for one additive would split its tests in two, and so could hide a failure.
fn check_additive_name(db: State, name: Str) {
  if additive_named(db, name) is some(other) { fail name_is_taken(other.name) }
}

fn check_fluid_name(db: State, name: Str) {
  if fluid_named(db, name) is some(other) { fail name_is_taken(other.name) }
}

fn name_is_taken(name: Str) -> calls.CallError {
  calls.invalid("{name} is already in the catalog.")
}
