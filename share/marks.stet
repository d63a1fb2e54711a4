// How bench tests decide a planned pair's mark. mark_claims.stet has what's proved about it.
import ./pairs { Pair }

pub type Outcome = pass | failure

// What a bench test found. It has no date, so a later test can't outrank an earlier one.
pub data Finding { pair: Pair, outcome: Outcome, is_retired: Bool = false }

// These go from the worst to the best.
pub table Mark | label: Str {
  failed       | "Failed"
  disputed     | "Disputed"
  untested     | "Untested"
  passed       | "Passed"
}

// What one test says about a planned pair. Only the first two affect its mark.
pub type Bearing =
  | counts_against
  | covers
  | stronger_failure
  | weaker_pass
  | other_fluid
  | retired
  | other_pair

pub fn Finding.bearing_on(self, planned: Pair) -> Bearing {
  if not @pair.has_same_additives(planned) { return :other_pair }
  if @is_retired { return :retired }
  if @pair.fluid_id != planned.fluid_id { return :other_fluid }

  match @outcome {
    :pass if planned.is_within(@pair) => :covers
    :pass => :weaker_pass
    :failure if planned.is_within(@pair) and not @pair.is_within(planned) => :stronger_failure
    :failure => :counts_against
  }
}

// A pair's mark, and how many tests are behind it. A stronger mix's failure doesn't change the
// mark, but is worth a warning beside it.
pub data Verdict { mark: Mark, passes: Size, failures: Size, stronger_failures: Size }

pub fn judge(planned: Pair, findings: [Finding]) -> Verdict {
  passes = findings.count(it => it.bearing_on(planned) == :covers)
  failures = findings.count(it => it.bearing_on(planned) == :counts_against)
  stronger_failures = findings.count(it => it.bearing_on(planned) == :stronger_failure)
  Verdict { mark: mark_for(passes > 0, failures > 0), passes, failures, stronger_failures }
}

pub table mark_for(has_pass: Bool, has_failure: Bool) -> Mark {
  true  | false => :passed
  false | true  => :failed
  true  | true  => :disputed
  false | false => :untested
}
