import ./pairs { Amount, Dose }

fn jar(gel: Amount, lime: Amount, fluid_id: Str = "fresh") -> Pair {
  Pair {
    fluid_id,
    first: Dose { additive_id: "gel", amount: gel },
    second: Dose { additive_id: "lime", amount: lime },
  }
}

fn pass(pair: Pair) -> Finding { Finding { pair, outcome: :pass } }
fn failure(pair: Pair) -> Finding { Finding { pair, outcome: :failure } }

test "a pass covers its own amounts and lower ones, and not a thousandth more" {
  findings = [pass(each(jar(20, 4), jar(20, 4).swapped()))]
  expect judge(jar(20, 4), findings).mark == :passed
  expect judge(jar(0.001, 3), findings).mark == :passed
  expect judge(jar(20.001, 4), findings).mark == :untested
  expect judge(jar(1, 4.001), findings).mark == :untested
  expect judge(jar(4, 20), findings).mark == :untested
}

test "two passes aren't added together" {
  expect judge(jar(20, 4), [pass(jar(20, 1)), pass(jar(5, 4))]).mark == :untested
}

test "a failure counts unless it was a stronger mix than the plan" {
  findings = [failure(each(jar(20, 4), jar(20, 4).swapped()))]
  for planned in [jar(20, 4), jar(25, 5), jar(21, 1), jar(1, 5)] {
    expect judge(planned, findings).mark == :failed
  }

  for planned in [jar(20, 3.999), jar(19, 4), jar(1, 1)] {
    expect judge(planned, findings)
      == Verdict { mark: :untested, passes: 0, failures: 0, stronger_failures: 1 }
  }
}

test "one failure disputes any number of passes, before it or after it" {
  var findings = List.filled(9, pass(jar(30, 6)))
  findings.insert(each(0..=9), failure(jar(20, 4)))
  expect judge(jar(20, 4), findings)
    == Verdict { mark: :disputed, passes: 9, failures: 1, stronger_failures: 0 }
}

test "a test says nothing if it's retired, in another fluid or of another pair" {
  outcome = each(Outcome.pass, Outcome.failure)
  with_salt = Pair { ..jar(20, 4), second: Dose { additive_id: "salt", amount: 4 } }
  findings = [
    Finding { pair: jar(20, 4), outcome, is_retired: true },
    Finding { pair: jar(20, 4, "brine"), outcome },
    Finding { pair: with_salt, outcome },
  ]

  expect findings.map(it => it.bearing_on(jar(20, 4))) == [:retired, :other_fluid, :other_pair]
  expect judge(jar(20, 4), findings) == judge(jar(20, 4), [])
  expect judge(jar(20, 4), []).mark == :untested
}
