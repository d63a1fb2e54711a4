// What the replies about a mix have to say, in terms of every saved test. Nothing here uses an
// index or the code that works out a mark.
import ../share/mark_claims { is_covering_pass, is_relevant_failure, is_stronger_failure }
import ../share/marks { Verdict }
import ../share/pairs { Pair }
import ./state { State }

pub spec fn has_pass(db: State, planned: Pair) -> Bool {
  any number: Int {
    db.tests.row(number) is some(saved) and is_covering_pass(saved.finding(), planned)
  }
}

pub spec fn has_failure(db: State, planned: Pair) -> Bool {
  any number: Int {
    db.tests.row(number) is some(saved) and is_relevant_failure(saved.finding(), planned)
  }
}

pub spec fn has_true_mark(db: State, planned: Pair, verdict: Verdict) -> Bool {
  (verdict.mark is :passed | :disputed) == has_pass(db, planned)
    and (verdict.mark is :failed | :disputed) == has_failure(db, planned)
}

pub spec fn has_true_counts(db: State, planned: Pair, verdict: Verdict) -> Bool {
  tests = db.tests.entries()
  verdict.passes == tests.count(row => is_covering_pass(row.1.finding(), planned))
    and verdict.failures == tests.count(row => is_relevant_failure(row.1.finding(), planned))
    and verdict.stronger_failures
      == tests.count(row => is_stronger_failure(row.1.finding(), planned))
}
