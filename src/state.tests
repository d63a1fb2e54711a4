// These tests break each rule in `State.rules` on purpose. The mutations never do, so nothing else
// would notice if a rule were weakened or removed.

import ./roles { Role }

const gel = Additive { name: "Bentonite", purpose: :viscosifier, unit: :pounds_per_barrel }

fn starting_state() -> State {
  var start = State {}
  start.fluids.insert("fresh", Fluid { name: "Fresh water" })
  start.additives.insert("gel", gel)
  start
}

// Returns the name of the rule that stops this person's edit, or none if it's allowed.
fn broken_by(user_id: Str, role: Role, make_edit: fn(edit State)) -> Text? {
  before = starting_state()
  var after = copy before, tx = saved_state.fake_tx(user_id, Moment.epoch(), role.rank())
  make_edit(edit after)
  saved_state.run_rules(before, after, edit tx)
  tx.broken_rule.map(rule => "{rule.text()}")
}

test "only a lead can set someone else's name" {
  expect broken_by("ann", :crew, db => db.names.put("ann", "Ann")) is none
  expect broken_by("bo", :engineer, db => db.names.put("ann", "Ann")) is not none
  expect broken_by("bo", :lead, db => db.names.put("ann", "Ann")) is none
}

test "only an engineer can add to the catalog" {
  (role, salt) = (each(Role.all), Additive { ..gel, name: "Salt" })
  expected: Text? = if role == :crew { "only an engineer can add to the catalog" } else { none }
  expect broken_by("bo", role, db => db.additives.put("salt", salt)) == expected
  expect broken_by("bo", role, db => db.fluids.put("sea", Fluid { name: "Seawater" })) == expected
}

test "only a lead can correct the catalog" {
  (role, renamed) = (each(Role.engineer, Role.lead), Additive { ..gel, name: "Gel" })
  expected: Text? = if role == :lead { none } else { "only a lead can correct the catalog" }
  expect broken_by("bo", role, db => db.additives.put("gel", renamed)) == expected
  expect broken_by("bo", role, db => db.fluids.put("fresh", Fluid { name: "Water" })) == expected
}

test "not even a lead can change an additive's unit" {
  metric = Additive { ..gel, unit: :kilograms_per_cubic_meter }
  expect broken_by("bo", :lead, db => db.additives.put("gel", metric))
    == "an additive's unit never changes"
}
