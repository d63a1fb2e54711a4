// Recording bench tests, and retiring them. This isn't the Bench screen, which bench_plan.stet
// serves, but it keeps its name, since that's part of its calls' addresses.
import calls
import fields
import time
import server/backend { Now, User }
import ../share/dates { FullDate }
import ../share/marks { Outcome }
import ../share/materials { Fluid, Portion }
import ../share/pairs { Pair }
import ./access
import ./account
import ./catalog
import ./mix_claims { shows_dose, shows_fluid }
import ./roles { Role }
import ./state { State, jar_key }
import ./validity { is_recordable_pair, is_valid, is_valid_pair }

pub type Notes = state.Notes
pub type Reason = state.Reason

pub data Entry { pair: Pair, outcome: Outcome, tested_on: time.Date, notes: Notes }

// The first time zone to begin each day is this far ahead of UTC.
const earliest_zone = 14h

// Returns the new test's number.
export mutation record(user: User, now: Now, edit db: State, entry: Entry) -> Int {
  spec is_acceptable = user.role >= Role.engineer.rank()
    and is_recordable_pair(old db, entry.pair)
    and entry.tested_on.year >= 1000
    and entry.tested_on <= time.date(now + 14h)
  claim succeeds == is_acceptable
  claim if succeeds {
    db.tests.row(result) is some(saved)
      and saved.retirement is none
      and entry == Entry {
        pair: saved.pair,
        outcome: saved.outcome,
        tested_on: saved.tested_on,
        notes: saved.notes,
      }
  }

  // The rules would let a pass retire its author's earlier failure, or take an older test's place.
  claim if succeeds {
    (old db).tests.row(result) is none and db.tests.differs_only_at((old db).tests, result)
  }

  claim if succeeds { db.takings.row(jar_key(entry.pair)) is none }
  claim db.takings.differs_only_at((old db).takings, jar_key(entry.pair))

  access.check_may_record(user)
  Entry { pair, outcome, tested_on, notes } = entry
  check_pair(db, pair)

  // This isn't in `check_pair`, since an older mix can put such a jar on the plan, to be taken.
  catalog.check_total(db, [pair.first, pair.second], "test")
  if FullDate.of(tested_on) is none {
    fail calls.invalid("Enter the year in full.", field: "tested_on")
  }

  if tested_on > time.date(now + earliest_zone) {
    fail calls.invalid("A test can't be dated in the future.", field: "tested_on")
  }

  number = db.tests.size() + 1
  db.tests.insert(number, state.BenchTest {
    pair,
    outcome,
    tested_on,
    notes,
    author_id: user.id,
    recorded_at: now,
  })

  db.takings.remove(jar_key(pair))  // Whoever had this jar needn't mix it now.
  number
}

pub fn check_pair(db: State, pair: Pair) {
  claim succeeds == is_valid_pair(db, pair)

  if pair.first.additive_id == pair.second.additive_id {
    fail calls.invalid("Choose two different additives.")
  }

  _ = catalog.fluid(db, pair.fluid_id)
  catalog.check_dose(db, pair.first)
  catalog.check_dose(db, pair.second)
}

// A test can't be edited, so its number is enough to say what the person saw.
export mutation retire(user: User, now: Now, edit db: State, number: Int, reason: Reason) {
  claim succeeds
    == ((old db).tests.row(number) is some(was)
      and was.retirement is none
      and (was.author_id == user.id or user.role >= Role.lead.rank()))
  claim if succeeds { db.tests.row(number)?.retirement?.reason == reason }
  claim db.tests.differs_only_at((old db).tests, number)

  var saved = find(db, number)
  access.check_may_retire(user, saved)
  if saved.retirement is some(earlier) {
    fail calls.invalid("{account.name_of(db, earlier.by_id)} has already retired this test.")
  }

  saved.retirement = state.Retirement { by_id: user.id, at: now, reason }
  db.tests.put(number, saved)
}

fn find(db: State, number: Int) -> state.BenchTest {
  db.tests.get(number) else fail calls.not_found("There's no test {number}.")
}

// ## Reading tests

pub data Retirement { by: Text, at: Moment, reason: Text }

pub data Report {
  key number: Int,
  fluid: Fluid,
  first: Portion,
  second: Portion,
  outcome: Outcome,
  tested_on: time.Date,
  notes: Text,
  author: Text,
  recorded_at: Moment,
  retirement: Retirement?,
  may_retire: Bool,
}

pub Report is fields.Fields

export query one(user: User, db: State, number: Int) -> Report { report(db, user, number) }

// Every test of two additives, in any base fluid, with the newest first.
export query of_pair(user: User, db: State, one_id: Text, other_id: Text) -> List<Report> {
  spec rows = db.tests.entries().filter(row => row.1.is_of(one_id, other_id)).reversed()
  claim if is_valid(db) {
    succeeds and result.map(it => it.number) == rows.map(row => row.0)
  }

  claim if succeeds {
    every shown in result { is_true_report(db, shown) }
  }

  db.tests_of(one_id, other_id).reversed().map(row => report(db, user, row.0))
}

// Whether this has all that decides a mark, as it was saved.
spec fn is_true_report(db: State, shown: Report) -> Bool {
  db.tests.row(shown.number) is some(saved)
    and shows_fluid(db, shown.fluid, saved.pair.fluid_id)
    and shows_dose(db, shown.first, saved.pair.first)
    and shows_dose(db, shown.second, saved.pair.second)
    and shown.outcome == saved.outcome
    and shown.tested_on == saved.tested_on
    and (shown.retirement is none) == (saved.retirement is none)
}

pub fn report(db: State, user: User, number: Int) -> Report {
  claim if is_valid(db) { succeeds == (db.tests.row(number) is not none) }
  claim if succeeds { result.number == number and is_true_report(db, result) }

  saved = find(db, number)
  Report {
    number,
    fluid: catalog.fluid(db, saved.pair.fluid_id),
    first: catalog.portion(db, saved.pair.first),
    second: catalog.portion(db, saved.pair.second),
    outcome: saved.outcome,
    tested_on: saved.tested_on,
    notes: saved.notes,
    author: account.name_of(db, saved.author_id),
    recorded_at: saved.recorded_at,
    retirement: saved.retirement.map(it => Retirement {
      by: account.name_of(db, it.by_id),
      at: it.at,
      reason: it.reason,
    }),
    may_retire: saved.retirement is none and access.may_retire(user, saved),
  }
}
