import tasks
import server/scenarios { anonymous, kill, start }
import ./helpers/rig { dose, entry, on_rig }
import ./people { invited }

with scenarios

test "only an engineer can record a test, and a visitor can't read one" {
  on_rig(rig => {
    recording = Server.bench.record(entry(:pass, rig.gel_and_lime(20, 4)))
    expect rig.cy.send(recording) fails e and e.message == "Only an engineer can record a test."
    expect rig.ann.send(recording) == 1 and rig.lead.send(recording) == 2
    expect rig.cy.send(Server.bench.one(1)).author == "ann"
    expect rig.cy.send(Server.bench.one(3)) fails e and e.message == "There's no test 3."
    expect anonymous().send(Server.bench.one(1)) fails e and e.kind is :signed_out
  })
}

test "a test has to be of two real additives, in possible amounts, in a real fluid" {
  on_rig(rig => {
    gel = dose(rig.gel, 20)
    refusals = [
      (rig.in_fresh(gel, dose(rig.gel, 4)), "Choose two different additives."),
      (rig.in_fresh(gel, dose("x", 4)), "That additive is no longer in the catalog."),
      (rig.in_fresh(dose(rig.oil, 100.001), gel), "Oil is a percentage, so it can't be over 100."),
      (
        Pair { ..rig.gel_and_lime(20, 4), fluid_id: "x" },
        "That base fluid is no longer in the catalog.",
      ),
    ]

    for (pair, message) in refusals {
      expect rig.record(:pass, pair) fails e and e.message == message
    }

    expect rig.record(:pass, rig.in_fresh(dose(rig.oil, 100), dose(rig.salt, 120))) == 1
  })
}

test "a test can be dated in the past, or on a day that has begun somewhere" {
  on_rig(rig => {
    _ = rig.ann.send(Server.bench.record(entry(:pass, rig.gel_and_lime(20, 4), "2019-06-30")))
    tomorrow = Server.bench.record(entry(:pass, rig.gel_and_lime(20, 4), "2027-03-02"))
    expect rig.ann.send(tomorrow) fails e and e.message == "A test can't be dated in the future."
    scenarios.wait(1h)
    expect rig.ann.send(tomorrow) == 2
  })
}

test "a test isn't dated before the year 1000" {
  on_rig(rig => {
    jar = rig.gel_and_lime(20, 4)
    for day in ["0027-01-05", "0999-12-31"] {
      expect rig.ann.send(Server.bench.record(entry(each(:pass, :failure), jar, day))) fails e
        and e.message == "Enter the year in full."
    }

    expect rig.ann.send(Server.bench.record(entry(:pass, jar, "1000-01-01"))) == 1
    expect rig.ann.send(Server.bench.record(entry(:pass, jar, "2027-01-05"))) == 2
  })
}

test "only its author or a lead can retire a test, and only they are offered that" {
  on_rig(rig => {
    for (person, may) in [(rig.cy, false), (rig.ann, false), (rig.bo, true), (rig.lead, true)] {
      number = rig.record(:failure, rig.gel_and_lime(20, 4))
      expect person.send(Server.bench.one(number)).may_retire == may
      expect may
        != (person.send(Server.bench.retire(number, "Dirty jar")) fails e and e.kind is :forbidden)

      afterward = person.send(Server.bench.one(number))
      expect (afterward.retirement is not none) == may and not afterward.may_retire
    }
  })
}

test "someone who is no longer a lead can retire their own test, and nobody else's" {
  on_rig(rig => {
    (dee, dee_id) = invited("dee", :lead)
    own = dee.send(Server.bench.record(entry(:failure, rig.gel_and_lime(20, 4))))
    bos = rig.record(:failure, rig.gel_and_lime(20, 4))
    rig.lead.send(Server.people.set_role(dee_id, :crew))
    dee.send(Server.bench.retire(own, "Dirty jar"))
    expect dee.send(Server.bench.retire(bos, "Dirty jar")) fails e and e.kind is :forbidden
  })
}

test "when two people record and retire at once, no test is lost and one reason stands" {
  on_rig(rig => {
    people = [rig.ann, rig.lead]
    recording = Server.bench.record(entry(:failure, rig.gel_and_lime(20, 4)))
    expect tasks.map_index(2, i => people[i].send(recording)).sorted() == [1, 2]

    replies = tasks.map_index(2, i => people[i].post_call(Server.bench.retire(1, "Reason {i}")))
    winner = replies.find_where(reply => reply.status() == 200) else panic("neither retired it")
    expect replies[1 - winner].contains("has already retired this test.")
    expect rig.cy.send(Server.bench.one(1)).retirement?.reason == "Reason {winner}"
  })
}

test "tests and retirements outlast a crash, and one that's sent again is saved once" {
  on_rig(rig => {
    same_call = rig.ann.with_header("idempotency-key", "k1")
    recording = Server.bench.record(entry(:failure, rig.gel_and_lime(20, 0.125)))
    _ = same_call.send(recording)
    rig.lead.send(Server.bench.retire(1, "Dirty jar"))
    before = rig.cy.send(Server.bench.one(1))
    kill()
    start([])
    expect same_call.send(recording) == 1
    expect rig.cy.send(Server.bench.one(1)) == before
    expect rig.cy.send(Server.bench.one(2)) fails _
  })
}
