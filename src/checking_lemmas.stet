// Steps toward the claims in checking.stet.
part of checking

import ../share/mark_claims { is_counted_pass, is_relevant_failure, is_stronger_failure }
import ../share/marks { Finding }
import ./mix_claims { counts_as_pass }

proof fn other_pairs_count_for_nothing(
  db: State,
  planned: Pair,
  findings: [Finding],
  rows: [(Int, BenchTest)],
  since: time.Date?,
) {
  require is_two_additives(planned)
  require every row in rows {
    is_counted_pass(row.1.finding(since), planned, findings)
      == counts_as_pass(db, row.1, planned, since)
  }

  spec own = rows
    .filter(row => row.1.is_of(planned.first.additive_id, planned.second.additive_id))
    .map(row => row.1.finding(since))
  claim own.count(it => is_counted_pass(it, planned, findings))
    == rows.count(row => counts_as_pass(db, row.1, planned, since))
  claim own.count(it => is_relevant_failure(it, planned))
    == rows.count(row => is_relevant_failure(row.1.finding(), planned))
  claim own.count(it => is_stronger_failure(it, planned))
    == rows.count(row => is_stronger_failure(row.1.finding(), planned))

  if rows.size > 0 {
    other_pairs_count_for_nothing(db, planned, findings, rows[1..], since)
  }
}

proof fn only_its_own_pair_can_dispute_a_jar(
  db: State,
  planned: Pair,
  jar: Pair,
  since: time.Date?,
) {
  require jar.has_same_additives(planned) and is_two_additives(planned)

  spec own = db.tests.entries()
    .filter(row => row.1.is_of(planned.first.additive_id, planned.second.additive_id))
    .map(row => row.1.finding(since))
  claim mark_claims.has_failure(jar, own) == has_failure(db, jar)
}

proof fn counts_show_what_exists(db: State, planned: Pair, verdict: Verdict, since: time.Date?) {
  require has_true_counts(db, planned, verdict, since)

  claim (verdict.passes > 0) == has_pass(db, planned, since)
  claim (verdict.failures > 0) == has_failure(db, planned)
}
