// Taking a jar from the plan, so that nobody else mixes it, and letting it go again.
import calls { Seen }
import server/backend { Now, User }
import ../share/pairs { Pair }
import ./access
import ./account
import ./planning
import ./state { State, jar_key }

// Who has a jar, as people see it.
pub data Taking { jar: Pair, taker: Text, taken_at: Moment }

pub fn shown(db: State, saved: state.Taking) -> Taking {
  Taking { jar: saved.jar, taker: account.name_of(db, saved.taker_id), taken_at: saved.taken_at }
}

const max_jars_each = 50

export mutation take_jar(user: User, now: Now, edit db: State, jar: Pair) {
  access.check_may_take_jars(user)
  if db.takings.get(jar_key(jar)) is some(other) {
    if access.is_taker(user, other) { fail calls.invalid("You already have this jar.") }
    fail calls.invalid("{account.name_of(db, other.taker_id)} has already taken this jar.")
  }

  if not planning.offers(db, jar.in_order()) {
    fail calls.invalid("That jar is no longer on the plan.")
  }

  if db.takings.count_by(it => it.taker, user.id) >= max_jars_each {
    fail calls.invalid("You have {max_jars_each} jars. Record or release one to make room.")
  }

  db.takings.insert(jar_key(jar), state.Taking {
    jar: jar.in_order(),
    taker_id: user.id,
    taken_at: now,
  })
}

// Someone else may have taken the jar since it was shown, and their taking has to stay.
export mutation release(user: User, edit db: State, seen: Seen<Taking>) {
  key = jar_key(seen.value.jar)
  saved = db.takings.get(key) else return
  access.check_may_release(user, saved)
  seen.check_unchanged(shown(db, saved))
  db.takings.remove(key)
}

// For someone who can no longer record a test.
pub fn release_all(edit db: State, taker_id: Str) {
  for key in db.takings.all_with_key(it => it.taker, taker_id).keys() { db.takings.remove(key) }
}
