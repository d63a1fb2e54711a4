// What the bench plan has to say, in terms of every saved mix and test. Nothing here knows about
// groups, or uses the code that chooses a jar.
import ../share/mark_claims { is_covering_pass, is_two_additives }
import ../share/marks { Finding }
import ../share/pairs { Pair }
import ./mix_claims { has_failure, has_pass, waits_on }
import ./planning { PlannedJar }
import ./state { State }
import ./validity { is_valid }

// Whether a pass of this jar would cover the pair.
pub spec fn would_cover(jar: Pair, pair: Pair) -> Bool {
  is_covering_pass(Finding { pair: jar, outcome: :pass }, pair)
}

// Whether no failure counts against the jar, and a mix of this name has a need that it covers.
pub spec fn may_serve(db: State, jar: Pair, name: Text) -> Bool {
  not has_failure(db, jar) and any row in db.mixes.entries() {
    row.1.name == name and any pair: Pair { waits_on(db, row.1, pair) and would_cover(jar, pair) }
  }
}

// A taken jar is as it was saved, and a free one serves some mix.
pub spec fn is_true_jar(db: State, jar: PlannedJar) -> Bool {
  (every name in jar.mixes() { may_serve(db, jar.pair, name) })
    and if jar.taking is some(taking) {
      db.takings.entries().map(row => row.1).has(taking) and jar.pair == taking.jar
    } else {
      jar.mixes().size > 0
    }
}

pub spec fn serves_every_need(db: State, jars: [PlannedJar]) -> Bool {
  every row in db.mixes.entries() {
    every pair: Pair {
      if waits_on(db, row.1, pair) {
        any jar in jars { would_cover(jar.pair, pair) and jar.mixes().has(row.1.name) }
      }
    }
  }
}

// ## Harm that must never happen

// Whether `later` has the same mixes and tests, and some more passes.
spec fn only_adds_passes(db: State, later: State) -> Bool {
  identical(later.mixes, db.mixes) and every number: Int {
    if db.tests.row(number) is some(saved) {
      later.tests.row(number) == saved
    } else if later.tests.row(number) is some(added) {
      added.outcome == :pass
    }
  }
}

spec fn has_passed(db: State, jar: Pair) -> Bool {
  any number: Int {
    db.tests.row(number) is some(saved)
      and saved.outcome == :pass
      and saved.retirement is none
      and (saved.pair == jar or saved.pair == jar.swapped())
  }
}

pub proof fn passing_the_plan_leaves_no_pair_untested(db: State, later: State) {
  require is_valid(db) and only_adds_passes(db, later)
  require every jar in planning.all_jars(db) {
    if jar.mixes().size > 0 { has_passed(later, jar.pair) }
  }

  claim every row in later.mixes.entries() {
    every pair: Pair { not waits_on(later, row.1, pair) }
  }

  spec jars = planning.all_jars(db)
  prove every row in db.mixes.entries() {
    every pair: Pair { not waits_on(later, row.1, pair) }
  } by {
    more_passes_undo_nothing(db, later, pair)
    if waits_on(db, row.1, pair) {
      prove any jar in jars {
        would_cover(jar.pair, pair)
          and not has_failure(db, jar.pair)
          and has_passed(later, jar.pair)
      }
    }
  }
}

proof fn more_passes_undo_nothing(db: State, later: State, pair: Pair) {
  require only_adds_passes(db, later)

  claim has_failure(later, pair) == has_failure(db, pair)
  claim if has_pass(db, pair, since: none) { has_pass(later, pair, since: none) }
  claim every jar: Pair {
    if is_two_additives(pair)
        and would_cover(jar, pair)
        and not has_failure(db, jar)
        and has_passed(later, jar) {
      has_pass(later, pair, since: none)
    }
  }

  prove every jar: Pair { has_failure(later, jar) == has_failure(db, jar) }
}
