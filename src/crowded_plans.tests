// Plans for generated rows. Most are of one group, so that its needs, tests and takings often meet.
import time
import ../share/marks { Outcome }
import ../share/materials { Name }
import ../share/mix { Mix }
import ../share/pairs { Amount, Pair }
import ./catalog
import ./checking
import ./helpers/rig { dose }
import ./plain_plan { MixPair, PlainJar, PlainTaking, plain_plan }
import ./planning
import ./state { Additive, BenchTest, Fluid, SavedMix, State, Taking, jar_key }

type Level = Int where 0 <= it <= 3
data Spot { glycol: Level, oil: Level, fluid: Level, is_swapped: Bool }
type Spots = List<Spot> where it.size <= 8
type FewSpots = List<Spot> where it.size <= 2

data Rows {
  mixes: Spots,
  passes: FewSpots,
  failures: FewSpots,
  taken: FewSpots,
  is_by_volume: Bool,
}

const amounts: List<Amount> = [10, 50, 50.001, 90]

fn Spot.pair(self) -> Pair {
  pair = Pair {
    fluid_id: if @fluid == 3 { "sea" } else { "fresh" },
    first: dose("glycol", amounts[@glycol]),
    second: dose("oil", amounts[@oil]),
  }

  if @is_swapped { pair.swapped() } else { pair }
}

fn add_test(edit db: State, outcome: Outcome, pair: Pair) {
  db.tests.insert(db.tests.size() + 1, BenchTest {
    pair,
    outcome,
    tested_on: time.date(Moment.epoch()),
    notes: "",
    author_id: "ann",
    recorded_at: Moment.epoch(),
  })
}

fn Rows.state(self) -> State {
  var db = State {}
  db.fluids.insert("fresh", Fluid { name: "Fresh water" })
  db.fluids.insert("sea", Fluid { name: "Seawater" })
  glycol = Additive { name: "Glycol", purpose: :other, unit: :percent_by_volume }
  db.additives.insert("glycol", glycol)
  db.additives.insert("oil", Additive {
    ..glycol,
    name: "Oil",
    unit: if @is_by_volume { :percent_by_volume } else { :gallons_per_barrel },
  })

  for n, pair in @mixes.map(it => it.pair()) {
    db.mixes.insert("{n}", SavedMix {
      name: Name.of("Mix {n}") else panic("it's short"),
      mix: Mix { fluid_id: pair.fluid_id, doses: [pair.first, pair.second] },
      owner_id: "cy",
      saved_at: Moment.epoch(),
    })
  }

  for spot in @passes { add_test(edit db, :pass, spot.pair()) }
  for spot in @failures { add_test(edit db, :failure, spot.pair()) }
  for jar in @taken.map(it => it.pair().in_order()) {
    db.takings.put(jar_key(jar), Taking { jar, taker_id: "ann", taken_at: Moment.epoch() })
  }

  db
}

test "the jars are those of a plain model, and just the free ones can be taken" (rows: Rows) {
  db = rows.state()
  expected = plain_plan(
    catalog.in_order(db),
    List.filled_by(rows.mixes.size, n => MixPair { mix: "Mix {n}", pair: rows.mixes[n].pair() }),
    db.takings.all().values().map(it => PlainTaking { jar: it.jar, taker: it.taker_id }),
    pair => checking.verdict_on(db, pair).mark,
  )

  jars = planning.all_jars(db)
  expect jars.size == expected.size
  for plain in expected {
    jar = jars.first_where(it => it.pair == plain.pair) else panic("a jar is missing")
    expect PlainJar { pair: jar.pair, taker: jar.taking?.taker_id, mixes: jar.mixes() } == plain
    expect jar.mix_count() == plain.mixes.size
  }

  for n in 0..32 {
    pair = Spot { glycol: n % 4, oil: n / 4 % 4, fluid: n / 16 * 3, is_swapped: false }.pair()
    expect planning.offers(db, pair) == expected.any(it => it.pair == pair and it.taker is none)
  }
}

test "once each jar that serves a mix has passed, no pair is untested" (rows: Rows) {
  var db = rows.state()
  jars = planning.all_jars(db)
  for jar in jars {
    if jar.mix_count() > 0 { add_test(edit db, :pass, jar.pair) }
  }

  expect rows.mixes.all(it => checking.verdict_on(db, it.pair()).mark != :untested)
}
