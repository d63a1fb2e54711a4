// These tests break each rule in `State.rules` on purpose. The mutations never do, so nothing else
// would notice if a rule were weakened or removed.

import ../share/pairs { Amount, Dose, Thousandths }
import ./helpers/rig { dose }
import ./roles { Role }

const gel = Additive { name: "Bentonite", purpose: :viscosifier, unit: :pounds_per_barrel }

fn failure_by(author_id: Str, retired_by: Str? = none) -> BenchTest {
  BenchTest {
    pair: Pair { fluid_id: "fresh", first: dose("gel", 20), second: dose("lime", 4) },
    outcome: :failure,
    tested_on: time.date(Moment.epoch()),
    notes: "",
    author_id,
    recorded_at: Moment.epoch(),
    retirement: retired_by.map(by_id => Retirement {
      by_id,
      at: Moment.epoch(),
      reason: "Dirty jar",
    }),
  }
}

fn mix_of(owner_id: Str, name: Name = "Spud mud") -> SavedMix {
  mix = Mix { fluid_id: "fresh", doses: [dose("gel", 20), dose("lime", 4)] }
  SavedMix { name, mix, owner_id, saved_at: Moment.epoch() }
}

// Ann has recorded two failures, and retired the second. Cy has saved a mix.
fn starting_state() -> State {
  var start = State {}
  start.fluids.insert("fresh", Fluid { name: "Fresh water" })
  start.additives.insert("gel", gel)
  start.additives.insert("lime", Additive { ..gel, name: "Lime" })
  start.tests.insert(1, failure_by("ann"))
  start.tests.insert(2, failure_by("ann", retired_by: "ann"))
  start.mixes.insert("spud", mix_of("cy"))
  start
}

// Returns the name of the rule that stops this person's edit, or none if it's allowed.
fn broken_by(user_id: Str, role: Role, make_edit: fn(edit State)) -> Text? {
  broken_from(starting_state(), user_id, role, make_edit)
}

fn broken_from(before: State, user_id: Str, role: Role, make_edit: fn(edit State)) -> Text? {
  var after = copy before, tx = saved_state.fake_tx(user_id, Moment.epoch(), role.rank())
  make_edit(edit after)
  saved_state.run_rules(before, after, edit tx)
  tx.broken_rule.map(rule => "{rule.text()}")
}

test "only a lead can set someone else's name" {
  expect broken_by("ann", :crew, db => db.names.put("ann", "Ann")) is none
  expect broken_by("bo", :engineer, db => db.names.put("ann", "Ann")) is not none
  expect broken_by("bo", :lead, db => db.names.put("ann", "Ann")) is none
}

test "not even a lead gives anyone a name that another person has" {
  rule = "nobody is given a name that another person has"
  var before = starting_state()
  before.names.insert("ann", "Ann Lee")
  before.names.insert("bo", "Bo")
  expect broken_from(before, "bo", :lead, db => db.names.put(each("bo", "new"), "ann  LEE")) == rule
  expect broken_from(before, "bo", :lead, db => {
    db.names.put("bo", "Cy")
    db.names.put("new", "Cy")
  }) == rule
}

test "people who already share a name can keep it or leave it, but not pass it on" {
  var before = starting_state()
  for id in ["ann", "twin"] { before.names.insert(id, "Ann Lee") }
  name: UserName = each("Ann Lee", "ANN LEE", "Ann Lee B")
  expect broken_from(before, "twin", :crew, db => db.names.put("twin", name)) is none
  expect broken_from(before, "bo", :lead, db => {
    db.names.remove("twin")
    db.names.put("new", "Ann Lee")
  }) == "nobody is given a name that another person has"
}

test "only an engineer can add to the catalog" {
  (role, salt) = (each(Role.all), Additive { ..gel, name: "Salt" })
  expected: Text? = if role == :crew { "only an engineer can add to the catalog" } else { none }
  expect broken_by("bo", role, db => db.additives.put("salt", salt)) == expected
  expect broken_by("bo", role, db => db.fluids.put("sea", Fluid { name: "Seawater" })) == expected
}

test "only a lead can correct the catalog" {
  (role, renamed) = (each(Role.engineer, Role.lead), Additive { ..gel, name: "Gel" })
  expected: Text? = if role == :lead { none } else { "only a lead can correct the catalog" }
  expect broken_by("bo", role, db => db.additives.put("gel", renamed)) == expected
  expect broken_by("bo", role, db => db.fluids.put("fresh", Fluid { name: "Water" })) == expected
}

test "not even a lead can change an additive's unit" {
  metric = Additive { ..gel, unit: :kilograms_per_cubic_meter }
  expect broken_by("bo", :lead, db => db.additives.put("gel", metric))
    == "an additive's unit never changes"
}

test "a name in the catalog isn't given twice, to a new entry or an old one" {
  rule = "a name in the catalog isn't given twice"
  twin = Additive { ..gel, name: "Bento\u{ad}nite" }
  expect broken_by("bo", :lead, db => db.additives.put(each("new", "lime"), twin)) == rule
  expect broken_by("bo", :lead, db => db.fluids.put("new", Fluid { name: "Fresh  water" })) == rule
}

test "twins that an earlier release saved stop no change, and one can be renamed" {
  var before = starting_state()
  before.fluids.insert("twin", Fluid { name: "Fresh  water" })
  brine = Fluid { name: "Brine" }
  expect broken_from(before, "bo", :lead, db => db.fluids.put(each("new", "twin"), brine)) is none
}

test "only an engineer records a test, in their own name" {
  rule = "only an engineer records a test, in their own name"
  expect broken_by("bo", :engineer, db => db.tests.put(3, failure_by("bo"))) is none
  expect broken_by("bo", :crew, db => db.tests.put(3, failure_by("bo"))) == rule
  expect broken_by("bo", :lead, db => db.tests.put(3, failure_by("ann"))) == rule
}

test "not even a lead who wrote a test can edit it, delete it or bring it back" {
  rule = "a test is never edited, deleted or brought back"
  expect broken_by("ann", :lead, db => db.tests.put(1, BenchTest {
    ..failure_by("ann"),
    outcome: :pass,
  })) == rule

  expect broken_by("ann", :lead, db => db.tests.remove(each(1, 2))) == rule
  expect broken_by("ann", :lead, db => db.tests.put(2, failure_by("ann"))) == rule
  expect broken_by("bo", :lead, db => db.tests.put(2, failure_by("ann", retired_by: "bo"))) == rule
}

fn retiring(user_id: Str, role: Role, signed: Str) -> Text? {
  broken_by(user_id, role, db => db.tests.put(1, failure_by("ann", retired_by: signed)))
}

test "only its author or a lead retires a test, and in their own name" {
  rule = "only its author or a lead retires a test"
  expect retiring("ann", :crew, "ann") is none and retiring("bo", :lead, "bo") is none
  expect retiring("bo", :engineer, "bo") == rule and retiring("bo", :lead, "ann") == rule
}

test "a test is of two additives and a fluid from the catalog" {
  good = failure_by("ann")
  pair = each(
    Pair { ..good.pair, fluid_id: "x" },
    Pair { ..good.pair, first: dose("x", 1) },
    Pair { ..good.pair, second: dose("x", 1) },
    Pair { ..good.pair, second: dose("gel", 1) },
  )

  expect broken_by("ann", :lead, db => db.tests.put(3, BenchTest { ..good, pair }))
    == "a test is of two additives and a fluid from the catalog"
}

test "a mix is its owner's, though a lead can delete it" {
  rule = "a mix is its owner's, though a lead can delete it"
  expect broken_by("cy", :crew, db => db.mixes.put("spud", mix_of("cy", "Sweep"))) is none
  expect broken_by("bo", :lead, db => db.mixes.put("spud", mix_of(each("cy", "bo"), "Sweep")))
    == rule
  expect broken_by("bo", :lead, db => db.mixes.put("new", mix_of("cy"))) == rule
  expect broken_by("bo", :engineer, db => db.mixes.remove("spud")) == rule
  expect broken_by("bo", :lead, db => db.mixes.remove("spud")) is none
}

test "a mix is made from the catalog, and nothing in use leaves it" {
  good = mix_of("cy")
  mix = each(
    Mix { ..good.mix, fluid_id: "x" },
    Mix { ..good.mix, doses: [dose("gel", 1), dose("x", 1)] },
  )
  expect broken_by("cy", :crew, db => db.mixes.put("new", SavedMix { ..good, mix }))
    == "a mix is made from the catalog"

  rule = "nothing in use leaves the catalog"
  expect broken_by("bo", :lead, db => db.additives.remove(each("gel", "lime"))) == rule
  expect broken_by("bo", :lead, db => db.fluids.remove("fresh")) == rule
}

test "one test is enough to keep a material, even once it's retired, and so is one mix" {
  var before = starting_state()
  sole_user = each("standing test", "retired test", "mix", "nothing")
  if sole_user != "standing test" { before.tests.remove(1) }
  if sole_user != "retired test" { before.tests.remove(2) }
  if sole_user != "mix" { before.mixes.remove("spud") }

  expected: Text? = if sole_user == "nothing" { none } else { "nothing in use leaves the catalog" }
  expect broken_from(before, "bo", :lead, db => db.additives.remove("gel")) == expected
  expect broken_from(before, "bo", :lead, db => db.additives.remove("lime")) == expected
  expect broken_from(before, "bo", :lead, db => db.fluids.remove("fresh")) == expected
}

// ## Limits

test "a test isn't dated in the future, even by saying that it was recorded then" {
  tomorrow = BenchTest { ..failure_by("ann"), tested_on: time.date(Moment.epoch() + 24h) }
  expect broken_by("ann", :lead, db => db.tests.put(3, tomorrow))
    == "a test isn't dated in the future"

  postdated = BenchTest { ..tomorrow, recorded_at: Moment.epoch() + 24h }
  expect broken_by("ann", :lead, db => db.tests.put(3, postdated))
    == "a test says truly when it was recorded"
}

test "a new test isn't dated before the year 1000, though one that already is can be retired" {
  tested_on = time.Date.parse(each("0027-01-05", "0999-12-31")) else panic("it's a date")
  saved = BenchTest { ..failure_by("ann"), tested_on }
  expect broken_by("ann", :lead, db => db.tests.put(3, saved))
    == "a new test isn't dated before the year 1000"

  var before = starting_state()
  before.tests.insert(3, saved)
  retired = BenchTest { ..failure_by("ann", retired_by: "ann"), tested_on }
  expect broken_from(before, "ann", :engineer, db => db.tests.put(3, retired)) is none
}

// The catalog also has the additives "0" to "20", of which "0" is a percentage.
fn wide_state() -> State {
  var start = starting_state()
  for n in 0..=20 {
    unit: Unit = if n == 0 { :percent_by_volume } else { :pounds_per_barrel }
    name = Name.of("Additive {n}") else panic("it's short enough")
    start.additives.insert("{n}", Additive { name, purpose: :other, unit })
  }

  start
}

fn mixing(doses: [Dose]) -> Text? {
  saved = SavedMix { ..mix_of("cy"), mix: Mix { fluid_id: "fresh", doses } }
  broken_from(wide_state(), "cy", :crew, db => db.mixes.put(each("spud", "new"), saved))
}

test "a mix has 2 to 20 additives, each once" {
  (rule, doses) =
    ("a mix has 2 to 20 additives, each once", List.filled_by(21, n => dose("{n}", 1)))
  expect mixing(doses[..2]) is none and mixing(doses[..20]) is none
  expect mixing(doses[..1]) == rule and mixing(doses) == rule
  expect mixing([dose("gel", 1), dose("lime", 1), dose("gel", 2)]) == rule
}

test "a percentage is at most 100, in a test or in a mix" {
  amount: Amount = each(100, 100.001)
  expected: Text? = if amount == 100 { none } else { "a percentage is at most 100" }
  pair = Pair { fluid_id: "fresh", first: dose("0", amount), second: dose("gel", 500) }
  saved = BenchTest { ..failure_by("ann"), pair: each(pair, pair.swapped()) }

  // In a change, the rules about totals speak first. A start has only this one.
  var tested = wide_state()
  tested.tests.put(3, saved)
  expect state_rules.percentages_are_possible(State {}, tested) == (expected is none)
  expect broken_from(wide_state(), "ann", :lead, db => db.tests.put(3, saved))
    == expected.map(_ => Text("a new test hasn't over 100 percent in all"))

  var mixed = wide_state()
  doses: List<Dose> = [saved.pair.first, saved.pair.second]
  mixed.mixes.put("new", SavedMix { ..mix_of("cy"), mix: Mix { fluid_id: "fresh", doses } })
  expect state_rules.percentages_are_possible(State {}, mixed) == (expected is none)
  expect mixing(doses) == expected.map(_ => Text("a mix isn't saved with over 100 percent in all"))
}

test "a mix isn't saved with over 100 percent in all, though one that already has may stay or go" {
  rule = "a mix isn't saved with over 100 percent in all"
  var before = wide_state()
  before.additives.insert("oil", Additive { ..gel, name: "Oil", unit: :percent_by_volume })
  before.mixes.insert("earlier", with_oil(60))
  id = each("new", "spud", "earlier")
  expect broken_from(before, "cy", :lead, db => db.mixes.put(id, with_oil(40))) is none
  expect broken_from(before, "cy", :lead, db => db.mixes.put(id, with_oil(40.001))) == rule
  expect broken_from(before, "cy", :crew, db => db.mixes.remove("earlier")) is none
}

test "a new test hasn't over 100 percent in all, though one that already has can be retired" {
  var before = wide_state()
  before.additives.insert("oil", Additive { ..gel, name: "Oil", unit: :percent_by_volume })
  full = Pair { fluid_id: "fresh", first: dose("0", 60), second: dose("oil", 40) }
  over = BenchTest { ..failure_by("ann"), pair: Pair { ..full, second: dose("oil", 40.001) } }
  expect broken_from(before, "ann", :lead, db => db.tests.put(3, BenchTest { ..over, pair: full }))
    is none
  expect broken_from(before, "ann", :lead, db => db.tests.put(3, over))
    == "a new test hasn't over 100 percent in all"

  before.tests.insert(3, over)
  retired = BenchTest { ..failure_by("ann", retired_by: "ann"), pair: over.pair }
  expect broken_from(before, "ann", :engineer, db => db.tests.put(3, retired)) is none
}

fn with_oil(oil: Amount) -> SavedMix {
  doses: List<Dose> = [dose("0", 60), dose("gel", 200), dose("oil", oil)]
  SavedMix { ..mix_of("cy"), mix: Mix { fluid_id: "fresh", doses } }
}

test "nobody has more than 100 saved mixes" {
  var before = starting_state()
  for n in 0..99 { before.mixes.insert("{n}", mix_of("bo")) }
  expect broken_from(before, "bo", :crew, db => db.mixes.put("new", mix_of("bo"))) is none

  before.mixes.insert("99", mix_of("bo"))
  expect broken_from(before, "bo", :crew, db => db.mixes.put("new", mix_of("bo")))
    == "nobody has more than 100 saved mixes"
}

// ## Taken jars

fn taking_by(taker_id: Str, lime: Amount = 4) -> Taking {
  jar = Pair { fluid_id: "fresh", first: dose("gel", 25), second: dose("lime", lime) }
  Taking { jar, taker_id, taken_at: Moment.epoch() }
}

fn State.put_taking(edit self, taking: Taking) { @takings.put(jar_key(taking.jar), taking) }

fn with_anns_jar() -> State {
  var start = starting_state()
  start.put_taking(taking_by("ann"))
  start
}

test "only an engineer takes a jar, in their own name, now, and only a free one" {
  rule = "only an engineer takes a jar, and only a free one"
  expect broken_by("bo", :engineer, db => db.put_taking(taking_by("bo"))) is none
  expect broken_by("bo", :crew, db => db.put_taking(taking_by("bo"))) == rule
  expect broken_by("bo", :lead, db => db.put_taking(taking_by("ann"))) == rule
  postdated = Taking { ..taking_by("bo"), taken_at: Moment.epoch() + 1h }
  expect broken_by("bo", :lead, db => db.put_taking(postdated)) == rule
  expect broken_from(with_anns_jar(), "bo", :lead, db => db.put_taking(taking_by("bo"))) == rule
}

test "a jar can't get a second taker under another key" {
  bos = taking_by("bo")
  (key, jar) = each(
    (jar_key(taking_by("bo", lime: 5).jar), bos.jar),
    (JarKey(("fresh", "lime", "gel", 4_000, 25_000)), bos.jar.swapped()),
  )

  expect broken_from(with_anns_jar(), "bo", :lead, db => db.takings.put(key, Taking { ..bos, jar }))
    == "a jar has one taker at most"
}

test "nobody has more than 50 jars" {
  held = each(49, 50)
  var before = starting_state()
  for n in 1..=held {
    before.put_taking(
      taking_by("bo", lime: Amount.of(Thousandths.units(n)) else panic("it's small"))
    )
  }

  expected: Text? = if held == 49 { none } else { "nobody has more than 50 jars" }
  expect broken_from(before, "bo", :lead, db => db.put_taking(taking_by("bo"))) == expected
}

test "only its taker or a lead releases a jar" {
  (before, key) = (with_anns_jar(), jar_key(taking_by("ann").jar))
  expect broken_from(before, "ann", :engineer, db => db.takings.remove(key)) is none
  expect broken_from(before, "bo", :lead, db => db.takings.remove(key)) is none
  expect broken_from(before, "bo", :engineer, db => db.takings.remove(key))
    == "only its taker or a lead releases a jar"
}

test "a test ends the taking of exactly its jar, whoever records it" {
  jar = taking_by("ann").jar
  (pair, ends, expected): (Pair, Bool, Text?) = each(
    (jar.swapped(), true, none),
    (jar.swapped(), false, "a test of a jar ends its taking"),
    (taking_by("ann", lime: 4.001).jar, true, "only its taker or a lead releases a jar"),
  )

  expect broken_from(with_anns_jar(), "bo", :engineer, db => {
    db.tests.put(3, BenchTest { ..failure_by("bo"), pair })
    if ends { db.takings.remove(jar_key(jar)) }
  }) == expected
}

test "a taken jar is made from the catalog, and is enough to keep its materials there" {
  good = taking_by("bo")
  jar = each(
    Pair { ..good.jar, fluid_id: "x" },
    Pair { ..good.jar, first: dose("a", 1) },
    Pair { ..good.jar, second: dose("x", 1) },
  )

  expect broken_by("bo", :lead, db => db.put_taking(Taking { ..good, jar }))
    == "a taken jar is made from the catalog"

  var before = State { ..with_anns_jar(), tests: store.Table(), mixes: store.Table() }
  rule = "nothing in use leaves the catalog"
  expect broken_from(before, "bo", :lead, db => db.additives.remove(each("gel", "lime"))) == rule
  expect broken_from(before, "bo", :lead, db => db.fluids.remove("fresh")) == rule
}
