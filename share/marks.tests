import ./pairs { Amount, Dose }

fn jar(gel: Amount, lime: Amount, fluid_id: Str = "fresh") -> Pair {
  Pair {
    fluid_id,
    first: Dose { additive_id: "gel", amount: gel },
    second: Dose { additive_id: "lime", amount: lime },
  }
}

fn pass(pair: Pair) -> Finding { Finding { pair, outcome: :pass } }
fn failure(pair: Pair) -> Finding { Finding { pair, outcome: :failure } }

test "a pass covers its own amounts and lower ones, and not a thousandth more" {
  findings = [pass(each(jar(20, 4), jar(20, 4).swapped()))]
  expect judge(jar(20, 4), findings).mark == :passed
  expect judge(jar(0.001, 3), findings).mark == :passed
  expect judge(jar(20.001, 4), findings).mark == :untested
  expect judge(jar(1, 4.001), findings).mark == :untested
  expect judge(jar(4, 20), findings).mark == :untested
}

test "two passes aren't added together" {
  expect judge(jar(20, 4), [pass(jar(20, 1)), pass(jar(5, 4))]).mark == :untested
}

test "a failure counts unless it was a stronger mix than the pair" {
  findings = [failure(each(jar(20, 4), jar(20, 4).swapped()))]
  for planned in [jar(20, 4), jar(25, 5), jar(21, 1), jar(1, 5)] {
    expect judge(planned, findings).mark == :failed
  }

  for planned in [jar(20, 3.999), jar(19, 4), jar(1, 1)] {
    expect judge(planned, findings)
      == Verdict { mark: :untested, passes: 0, failures: 0, stronger_failures: 1 }
  }
}

test "one failure disputes any number of passes, before it or after it" {
  var findings = List.filled(9, pass(jar(30, 6)))
  findings.insert(each(0..=9), failure(jar(20, 4)))
  expect judge(jar(20, 4), findings)
    == Verdict { mark: :disputed, passes: 9, failures: 1, stronger_failures: 0 }
}

test "a disputed pass is left out of the count, unless a failure counts against the pair" {
  findings = [pass(jar(20, 4)), failure(jar(20, 4).swapped()), pass(jar(20, 3)), pass(jar(9, 9))]
  expect judge(jar(5, 3), findings)
    == Verdict { mark: :passed, passes: 1, failures: 0, stronger_failures: 1 }
  expect judge(jar(5, 4), findings)
    == Verdict { mark: :untested, passes: 0, failures: 0, stronger_failures: 1 }
  expect judge(jar(5, 5), findings)
    == Verdict { mark: :disputed, passes: 1, failures: 1, stronger_failures: 0 }
}

test "any one failure can dispute a pass, among others that are stronger in one additive or both" {
  var findings: List<Finding> = [
    failure(jar(20, 9)), failure(jar(30, 4)), failure(jar(40, 40)), pass(jar(20, 4)),
  ]
  expect judge(jar(1, 1), findings).mark == :passed
  findings.insert(each(0..=4), failure(each(jar(20, 4), jar(19, 50), jar(50, 3).swapped())))
  expect judge(jar(1, 1), findings).mark == :untested
}

test "a test says nothing if it's retired, in another fluid or of another pair" {
  outcome = each(Outcome.pass, Outcome.failure)
  with_salt = Pair { ..jar(20, 4), second: Dose { additive_id: "salt", amount: 4 } }
  findings = [
    Finding { pair: jar(20, 4), outcome, is_retired: true },
    Finding { pair: jar(20, 4, "brine"), outcome },
    Finding { pair: with_salt, outcome },
  ]

  expect findings.map(it => it.bearing_on(jar(20, 4), Failures.of(jar(20, 4), findings)))
    == [:retired, :other_fluid, :other_pair]
  expect judge(jar(20, 4), findings) == judge(jar(20, 4), [])
  expect judge(jar(20, 4), []).mark == :untested
}

// ## Old tests

fn aged(finding: Finding) -> Finding { Finding { ..finding, is_old: true } }

test "a test is old only if it was tested before the day" {
  day = time.Date.parse("2026-03-10") else panic("it's a date")
  expect not is_old(day, since: none) and is_old(day, since: day.plus_days(1))
  expect not is_old(day, since: day.plus_days(each(0, -1)))
}

test "an old pass clears nothing, and doesn't soften a failure" {
  findings = [aged(pass(jar(20, 4)))]
  expect judge(jar(20, 2), findings) == judge(jar(20, 2), [])
  expect judge(jar(20, 2), findings + [failure(jar(20, 2))])
    == Verdict { mark: :failed, passes: 0, failures: 1, stronger_failures: 0 }
}

test "an old failure still counts against a pair, disputes a pass and flags a weaker mix" {
  findings = [aged(failure(jar(20, 4))), pass(jar(20, 4))]
  expect judge(jar(21, 4), findings).mark == :failed
  expect judge(jar(20, 4), findings).mark == :disputed
  expect judge(jar(19, 4), findings)
    == Verdict { mark: :untested, passes: 0, failures: 0, stronger_failures: 1 }
}
