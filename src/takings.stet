// Taking a jar from the plan, so that nobody else mixes it, and letting it go again.
import calls { Seen }
import server/backend { Now, User }
import ../share/pairs { Pair }
import ./access
import ./account
import ./bench
import ./planning
import ./roles { Role }
import ./state { JarKey, State, jar_key }
import ./validity { is_valid_pair }

// Who has a jar, as people see it.
pub data Taking { jar: Pair, taker: Text, taken_at: Moment }

pub fn shown(db: State, saved: state.Taking) -> Taking {
  Taking { jar: saved.jar, taker: account.name_of(db, saved.taker_id), taken_at: saved.taken_at }
}

const max_jars_each = 50

export mutation take_jar(user: User, now: Now, edit db: State, jar: Pair) {
  claim succeeds
    == (user.role >= Role.engineer.rank()
      and (old db).takings.row(jar_key(jar)) is none
      and planning.offers(old db, jar.in_order())
      and is_valid_pair(old db, jar)
      and (old db).takings.rows_with(it => it.taker, user.id).size() < 50)
  claim if succeeds {
    db.takings.row(jar_key(jar))
      == state.Taking { jar: jar.in_order(), taker_id: user.id, taken_at: now }
  }

  claim changes_only_its_taking(old db, db, jar)

  access.check_may_take_jars(user)
  if db.takings.get(jar_key(jar)) is some(other) {
    if access.is_taker(user, other) { fail calls.invalid("You already have this jar.") }
    fail calls.invalid("{account.name_of(db, other.taker_id)} has already taken this jar.")
  }

  if not planning.offers(db, jar.in_order()) {
    fail calls.invalid("That jar is no longer on the plan.")
  }

  bench.check_pair(db, jar)  // The plan's jars all pass this, but the rules can't assume that.
  if db.takings.count_by(it => it.taker, user.id) >= max_jars_each {
    fail calls.invalid("You have {max_jars_each} jars. Record or release one to make room.")
  }

  db.takings.insert(jar_key(jar), state.Taking {
    jar: jar.in_order(),
    taker_id: user.id,
    taken_at: now,
  })
}

// Someone else may have taken the jar since it was shown, and their taking has to stay.
export mutation release(user: User, edit db: State, seen: Seen<Taking>) {
  claim if succeeds { db.takings.row(jar_key(seen.value.jar)) is none }
  claim changes_only_its_taking(old db, db, seen.value.jar)

  key = jar_key(seen.value.jar)
  saved = db.takings.get(key) else return
  access.check_may_release(user, saved)
  seen.check_unchanged(shown(db, saved))
  db.takings.remove(key)
}

// Marks come from the tests and mixes alone, so such a change moves none.
spec fn changes_only_its_taking(before: State, after: State, jar: Pair) -> Bool {
  identical(after.tests, before.tests)
    and identical(after.mixes, before.mixes)
    and after.takings.differs_only_at(before.takings, jar_key(jar))
}

// For someone who can no longer record a test.
pub fn release_all(edit db: State, taker_id: Str) {
  claim has_released_just(old db, db, taker_id)

  keys = db.takings.all_with_key(it => it.taker, taker_id).keys()
  prove every key: JarKey { keys.has(key) == (db.takings.row(key)?.taker_id == taker_id) }
  for done, ended in keys {
    invariant every key: JarKey {
      db.takings.row(key) == if keys[..done].has(key) { none } else { (old db).takings.row(key) }
    }

    db.takings.remove(ended)
  }
}

pub spec fn has_released_just(before: State, after: State, taker_id: Str) -> Bool {
  every key: JarKey {
    if before.takings.row(key)?.taker_id == taker_id {
      after.takings.row(key) is none
    } else {
      after.takings.row(key) == before.takings.row(key)
    }
  }
}
