// Steps toward the claims in checking.stet.
part of checking

import ../share/mark_claims { is_covering_pass, is_relevant_failure, is_stronger_failure }

proof fn other_pairs_count_for_nothing(planned: Pair, rows: [(Int, BenchTest)]) {
  require is_two_additives(planned)

  spec own = rows
    .filter(row => row.1.is_of(planned.first.additive_id, planned.second.additive_id))
    .map(row => row.1.finding())
  claim own.count(it => is_covering_pass(it, planned))
    == rows.count(row => is_covering_pass(row.1.finding(), planned))
  claim own.count(it => is_relevant_failure(it, planned))
    == rows.count(row => is_relevant_failure(row.1.finding(), planned))
  claim own.count(it => is_stronger_failure(it, planned))
    == rows.count(row => is_stronger_failure(row.1.finding(), planned))

  if rows.size > 0 { other_pairs_count_for_nothing(planned, rows[1..]) }
}

proof fn counts_show_what_exists(db: State, planned: Pair, verdict: Verdict) {
  require has_true_counts(db, planned, verdict)

  claim (verdict.passes > 0) == has_pass(db, planned)
  claim (verdict.failures > 0) == has_failure(db, planned)
}
