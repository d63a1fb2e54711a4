// How bench tests decide a planned pair's mark. mark_claims.stet has what's proved about it.
import time
import ./mark_claims { has_failure, is_two_additives }
import ./pairs { Pair }

pub type Outcome = pass | failure

// What a bench test found. It has no date, so a later test can't outrank an earlier one, but only
// whether it's older than someone has asked for.
pub data Finding { pair: Pair, outcome: Outcome, is_retired: Bool = false, is_old: Bool = false }

pub fn is_old(tested_on: time.Date, since: time.Date?) -> Bool {
  since is some(day) and tested_on < day
}

// These go from the worst to the best.
pub table Mark | label: Str {
  failed       | "Failed"
  disputed     | "Disputed"
  untested     | "Untested"
  passed       | "Passed"
}

// What one test says about a planned pair. Only the first two affect its mark.
pub type Bearing =
  | counts_against
  | covers
  | old_pass
  | disputed_pass
  | stronger_failure
  | weaker_pass
  | other_fluid
  | retired
  | other_pair

// `failures` are those of the planned pair's additives and base fluid.
pub fn Finding.bearing_on(self, planned: Pair, failures: Failures) -> Bearing {
  if not @pair.has_same_additives(planned) { return :other_pair }
  if @is_retired { return :retired }
  if @pair.fluid_id != planned.fluid_id { return :other_fluid }

  match @outcome {
    :failure if planned.is_weaker_than(@pair) => :stronger_failure
    :failure => :counts_against
    :pass if not planned.is_within(@pair) => :weaker_pass

    // A disputed pass clears nothing, but it's still what tells a disputed pair from a failed one.
    :pass if failures.count_against(@pair) and not failures.count_against(planned) => :disputed_pass

    // Only a pass gets too old, since a date that left out a failure would let a later pass hide
    // it.
    :pass if @is_old => :old_pass
    :pass => :covers
  }
}

// The standing failures of two additives in one base fluid. If any of them counts against a jar,
// so does the one with the least of one additive or the other. Keeping just those saves comparing
// every pass with every failure.
pub type Failures { least_first: Pair?, least_second: Pair? }

pub fn Failures.of(pair: Pair, findings: [Finding]) -> Failures {
  claim every jar: Pair {
    if is_two_additives(pair) and jar.fluid_id == pair.fluid_id and jar.has_same_additives(pair) {
      result.count_against(jar) == has_failure(jar, findings)
    }
  }

  Failures { least_first: least(pair, findings), least_second: least(pair.swapped(), findings) }
}

// The failure with the least of the pair's first additive, and among those, of its second.
fn least(pair: Pair, findings: [Finding]) -> Pair? {
  claim if result is some(found) {
    (any it in findings { it.is_failure_of(pair) and it.pair == found }) and every it in findings {
      if it.is_failure_of(pair) { found.amounts_as_in(pair) <= it.pair.amounts_as_in(pair) }
    }
  } else {
    every it in findings { not it.is_failure_of(pair) }
  }

  findings.filter(it => it.is_failure_of(pair)).min_by(it => it.pair.amounts_as_in(pair))?.pair
}

fn Finding.is_failure_of(self, pair: Pair) -> Bool {
  @outcome == :failure
    and not @is_retired
    and @pair.fluid_id == pair.fluid_id
    and @pair.has_same_additives(pair)
}

pub fn Failures.count_against(self, jar: Pair) -> Bool {
  (@least_first is some(one) and not jar.is_weaker_than(one))
    or (@least_second is some(other) and not jar.is_weaker_than(other))
}

// A pair's mark, and how many tests are behind it. A stronger mix's failure doesn't change the
// mark, but is worth a warning beside it.
pub data Verdict { mark: Mark, passes: Size, failures: Size, stronger_failures: Size }

pub fn judge(planned: Pair, findings: [Finding]) -> Verdict {
  standing = Failures.of(planned, findings)
  bearings = findings.map(it => it.bearing_on(planned, standing))
  passes = bearings.count(it => it == :covers)
  failures = bearings.count(it => it == :counts_against)
  stronger_failures = bearings.count(it => it == :stronger_failure)
  Verdict { mark: mark_for(passes > 0, failures > 0), passes, failures, stronger_failures }
}

pub table mark_for(has_pass: Bool, has_failure: Bool) -> Mark {
  true  | false => :passed
  false | true  => :failed
  true  | true  => :disputed
  false | false => :untested
}
