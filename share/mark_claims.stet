// What's proved about marks. The rules are stated here afresh, from the brief, and share no helper
// with the code that they judge.
import ./marks { Failures, Finding, judge }
import ./pairs { Dose, Pair }

pub spec fn is_two_additives(pair: Pair) -> Bool {
  pair.first.additive_id != pair.second.additive_id
}

// In thousandths. It's 0 for an additive that the pair doesn't have.
spec fn amount_in(pair: Pair, dose: Dose) -> Int {
  if pair.first.additive_id == dose.additive_id { return pair.first.amount.units }
  if pair.second.additive_id == dose.additive_id { pair.second.amount.units } else { 0 }
}

spec fn stands_for(finding: Finding, planned: Pair) -> Bool {
  not finding.is_retired
    and finding.pair.fluid_id == planned.fluid_id
    and amount_in(finding.pair, planned.first) > 0
    and amount_in(finding.pair, planned.second) > 0
}

// How much more of this dose's additive the test had.
spec fn excess(finding: Finding, dose: Dose) -> Int {
  amount_in(finding.pair, dose) - dose.amount.units
}

pub spec fn is_covering_pass(finding: Finding, planned: Pair) -> Bool {
  finding.outcome == :pass
    and stands_for(finding, planned)
    and excess(finding, planned.first) >= 0
    and excess(finding, planned.second) >= 0
}

spec fn was_stronger(finding: Finding, planned: Pair) -> Bool {
  (first, second) = (excess(finding, planned.first), excess(finding, planned.second))
  first >= 0 and second >= 0 and first + second > 0
}

pub spec fn is_relevant_failure(finding: Finding, planned: Pair) -> Bool {
  finding.outcome == :failure
    and stands_for(finding, planned)
    and not was_stronger(finding, planned)
}

pub spec fn is_stronger_failure(finding: Finding, planned: Pair) -> Bool {
  finding.outcome == :failure and stands_for(finding, planned) and was_stronger(finding, planned)
}

pub spec fn has_failure(jar: Pair, findings: [Finding]) -> Bool {
  any finding in findings { is_relevant_failure(finding, jar) }
}

// Where no failure counts against the pair, a pass is left out if one counts against its own jar.
spec fn counts_but_for_age(finding: Finding, planned: Pair, findings: [Finding]) -> Bool {
  is_covering_pass(finding, planned)
    and (has_failure(planned, findings) or not has_failure(finding.pair, findings))
}

pub spec fn is_counted_pass(finding: Finding, planned: Pair, findings: [Finding]) -> Bool {
  counts_but_for_age(finding, planned, findings) and not finding.is_old
}

pub proof fn each_mark_means_what_it_says(planned: Pair, findings: [Finding]) {
  require is_two_additives(planned)

  spec has_pass = any finding in findings {
    is_covering_pass(finding, planned) and not finding.is_old
  }

  spec has_undisputed_pass = any finding in findings {
    is_covering_pass(finding, planned)
      and not finding.is_old
      and not has_failure(finding.pair, findings)
  }

  spec mark = judge(planned, findings).mark
  claim (mark == :passed) == (has_undisputed_pass and not has_failure(planned, findings))
  claim (mark == :failed) == (has_failure(planned, findings) and not has_pass)
  claim (mark == :disputed) == (has_failure(planned, findings) and has_pass)
  claim (mark == :untested) == (not has_undisputed_pass and not has_failure(planned, findings))
}

// A square's drawer lists each test under its bearing.
pub proof fn each_test_is_listed_for_what_it_is(
  planned: Pair,
  finding: Finding,
  findings: [Finding],
) {
  require is_two_additives(planned)

  spec bearing = finding.bearing_on(planned, Failures.of(planned, findings))
  claim (bearing == :covers) == is_counted_pass(finding, planned, findings)
  claim (bearing == :old_pass)
    == (finding.is_old and counts_but_for_age(finding, planned, findings))
  claim (bearing is :covers | :old_pass | :disputed_pass) == is_covering_pass(finding, planned)
  claim (bearing == :counts_against) == is_relevant_failure(finding, planned)
  claim (bearing == :stronger_failure) == is_stronger_failure(finding, planned)
}

pub proof fn each_count_is_of_the_tests_behind_it(planned: Pair, findings: [Finding]) {
  require is_two_additives(planned)

  spec verdict = judge(planned, findings)
  claim verdict.passes == findings.count(it => is_counted_pass(it, planned, findings))
  claim verdict.failures == findings.count(it => is_relevant_failure(it, planned))
  claim verdict.stronger_failures == findings.count(it => is_stronger_failure(it, planned))
}

// ## Harm that must never happen
// These don't depend on where the line is drawn for a relevant failure.

spec fn is_warned_against(planned: Pair, findings: [Finding]) -> Bool {
  judge(planned, findings).mark is :failed | :disputed
}

pub proof fn repeating_a_failed_jar_is_warned_against(findings: [Finding]) {
  claim every finding in findings {
    if finding.outcome == :failure and not finding.is_retired {
      is_warned_against(finding.pair, findings)
        and is_warned_against(finding.pair.swapped(), findings)
    }
  }
}

pub proof fn only_a_jar_that_is_marked_passed_clears_a_pair(planned: Pair, findings: [Finding]) {
  require is_two_additives(planned)

  claim if judge(planned, findings).mark == :passed {
    any finding in findings {
      is_covering_pass(finding, planned)
        and not finding.is_old
        and judge(finding.pair, findings).mark == :passed
    }
  }

  each_mark_means_what_it_says(planned, findings)
  prove every finding in findings {
    if is_covering_pass(finding, planned)
        and not finding.is_old
        and not has_failure(finding.pair, findings) {
      judge(finding.pair, findings).mark == :passed
    }
  } by {
    each_mark_means_what_it_says(finding.pair, findings)
  }
}

pub proof fn more_tests_never_remove_a_warning(
  planned: Pair,
  earlier: [Finding],
  later: [Finding],
) {
  require every finding in earlier { later.has(finding) }

  claim if is_warned_against(planned, earlier) { is_warned_against(planned, later) }

  spec failures = Failures.of(planned, earlier)
  prove is_warned_against(planned, earlier)
    == any it in earlier { it.bearing_on(planned, failures) == :counts_against }
  prove is_warned_against(planned, later)
    == any it in later { it.bearing_on(planned, failures) == :counts_against }
}

pub proof fn using_more_never_looks_safer(low: Pair, high: Pair, findings: [Finding]) {
  require is_two_additives(low) and low.fluid_id == high.fluid_id
  require low.first.additive_id == high.first.additive_id and low.first.amount <= high.first.amount
  require low.second.additive_id == high.second.additive_id
    and low.second.amount <= high.second.amount

  claim if is_warned_against(low, findings) { is_warned_against(high, findings) }
  claim if judge(high, findings).mark == :passed { judge(low, findings).mark == :passed }

  each_mark_means_what_it_says(low, findings)
  each_mark_means_what_it_says(high, findings)
}

// Whatever its amounts, a failure in the same base fluid either marks the pair or flags it.
pub proof fn no_failure_goes_unmentioned(planned: Pair, findings: [Finding]) {
  require is_two_additives(planned)
  require any finding in findings { finding.outcome == :failure and stands_for(finding, planned) }

  claim is_warned_against(planned, findings) or judge(planned, findings).stronger_failures > 0
}
