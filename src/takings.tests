import tasks
import extra/data_table { Query }
import server/scenarios { kill, start, wait }
import ../share/marks { Outcome }
import ./backlog
import ./bench
import ./catalog
import ./helpers/rig { entry }
import ./helpers/well { Well, on_well }
import ./people { id_of }

with scenarios

const free: List<Text> = ["20 + 4: Spud Mid Deep Pill"]
const anns: List<Text> = ["ann's 20 + 4: Spud Mid Deep Pill"]

fn ann_takes_the_jar(well: Well) { well.ann.send(Server.takings.take_jar(well.jar(20, 4))) }

test "of two engineers who take a jar at the same moment, one gets it and the other is told who" {
  on_well(well => {
    (people, jars) = ([well.ann, well.bo], [well.jar(20, 4), well.jar(20, 4).swapped()])
    replies = tasks.map_index(2, i => people[i].post_call(Server.takings.take_jar(jars[i])))
    winner = replies.find_where(it => it.status() < 300) else panic("nobody got it")
    name = ["ann", "bo"][winner]
    expect replies[1 - winner].contains("{name} has already taken this jar.")
    expect well.plan() == ["{name}'s 20 + 4: Spud Mid Deep Pill"]
    expect people[winner].post_call(Server.takings.take_jar(jars[0]))
      .contains("You already have this jar.")
  })
}

test "crew can't take a jar, and nobody can take one that isn't on the plan" {
  on_well(well => {
    joint = well.jar(20, 4)
    expect well.cy.send(Server.takings.take_jar(joint)) fails e and e.kind is :forbidden
    for jar in [
      well.jar(20, 2),
      well.jar(20, 4.001),
      well.jar(4, 20),
      Pair { ..joint, fluid_id: well.sea },
      Pair { ..joint, fluid_id: "gone" },
      Pair { ..joint, second: joint.first },
    ] {
      expect well.ann.post_call(Server.takings.take_jar(jar)).contains("no longer on the plan.")
    }

    expect well.plan() == free
  })
}

test "a taken jar keeps its amounts through new mixes and a restart, until it's released" {
  on_well(well => {
    ann_takes_the_jar(well)
    well.save("Heavy", well.jar(25, 1))
    seen = well.taking()
    expect well.plan() == anns + ["25 + 1: Heavy"]
    kill()
    start([])
    expect well.plan() == anns + ["25 + 1: Heavy"] and well.taking().value == seen.value
    expect well.cy.send(Server.backlog.list(Query {})).page.rows.size == 5

    expect well.bo.send(Server.takings.release(seen)) fails e and e.kind is :forbidden
    well.lead.send(Server.takings.release(seen))
    expect well.plan() == ["25 + 4: Spud Mid Deep Pill Heavy"]
    expect well.bo.post_call(Server.takings.take_jar(well.jar(25, 1)))
      .contains("no longer on the plan.")
  })
}

test "a release from an old screen leaves a later taking, and does nothing to a free jar" {
  on_well(well => {
    ann_takes_the_jar(well)
    seen = well.taking()
    for _ in 0..2 { well.ann.send(Server.takings.release(seen)) }
    expect well.plan() == free

    wait(1m)
    (taker, name) = each((well.ann, "ann"), (well.bo, "bo"))
    taker.send(Server.takings.take_jar(well.jar(20, 4)))
    expect well.lead.post_call(Server.takings.release(seen)).contains("changed since you saw it")
    expect well.plan() == ["{name}'s 20 + 4: Spud Mid Deep Pill"]
  })
}

test "a taken jar serves nothing while a failure counts against it" {
  on_well(well => {
    ann_takes_the_jar(well)
    number = well.record(:failure, well.jar(15, 3))
    expect well.plan() == ["10 + 2: Pill", "ann's 20 + 4: "]
    well.retire(number)
    expect well.plan() == anns
  })
}

test "two taken jars can serve one mix" {
  on_well(well => {
    _ = well.record(:failure, well.jar(20, 4))
    well.ann.send(Server.takings.take_jar(well.jar(20, 2)))
    expect well.plan() == ["15 + 4: Mid Deep", "ann's 20 + 2: Spud Pill"]
    well.bo.send(Server.takings.take_jar(well.jar(15, 4)))
    expect well.plan() == ["bo's 15 + 4: Mid Deep Pill", "ann's 20 + 2: Spud Pill"]
  })
}

// Returns what the lead is told on trying to remove lime, and then fresh water.
fn removals(well: Well) -> List<Text> {
  stock = well.lead.send(Server.catalog.list())
  lime = stock.additive(well.lime) else panic("it was added")
  [
    well.lead.post_call(Server.catalog.remove_additive(Seen.of(lime))),
    well.lead.post_call(Server.catalog.remove_fluid(Seen.of(stock.fluids[0]))),
  ].map(reply => {
    if reply.status() < 300 { return "removed" }
    expect reply.contains("has to stay, since it's in a jar that someone has taken.")
    "kept"
  })
}

fn delete_the_mixes(well: Well) {
  for name in ["Spud", "Mid", "Deep", "Pill"] { well.delete(name) }
}

test "a taken jar outlasts its mixes, and keeps its materials in the catalog" {
  on_well(well => {
    ann_takes_the_jar(well)
    delete_the_mixes(well)
    expect well.plan() == ["ann's 20 + 4: "] and removals(well) == ["kept", "kept"]
    well.ann.send(Server.takings.release(well.taking()))
    expect well.plan() == [] and removals(well) == ["removed", "removed"]
  })
}

// ## Other ways in which a taking ends

test "anyone's test of exactly that jar ends a taking, and retiring it doesn't bring that back" {
  on_well(well => {
    ann_takes_the_jar(well)
    outcome = each(Outcome.all)
    number = well.record(outcome, well.jar(20, 4).swapped())
    expect well.plan().size == if outcome == :pass { 0 } else { 3 }
    expect well.rows().all(it => it.taking is none)
    well.retire(number)
    expect well.plan() == free
  })
}

test "a test of another jar ends no taking, even if it leaves no need" {
  on_well(well => {
    ann_takes_the_jar(well)
    _ = well.record(:pass, Pair { ..well.jar(20, 4), fluid_id: well.sea })
    _ = well.record(:failure, well.jar(20.001, 4.001))
    expect well.plan() == anns
    well.retire(2)
    _ = well.record(:pass, well.jar(20, 4.001))
    expect well.plan() == ["ann's 20 + 4: "]
  })
}

test "a taking ends for good when its taker becomes crew or is disabled" {
  on_well(well => {
    ann_takes_the_jar(well)
    delete_the_mixes(well)
    (ann_id, is_demoted) = (id_of(well.lead, "ann"), each(true, false))
    for is_out in [true, false] {
      if is_demoted {
        well.lead.send(Server.people.set_role(ann_id, if is_out { :crew } else { :engineer }))
      } else {
        well.lead.send(Server.people.set_disabled(ann_id, is_out))
      }

      expect well.plan() == []
    }

    expect removals(well) == ["removed", "removed"]
  })
}

test "a taker keeps their jar as a lead or an engineer, and when someone else leaves" {
  on_well(well => {
    ann_takes_the_jar(well)
    (ann_id, bo_id) = (id_of(well.lead, "ann"), id_of(well.lead, "bo"))
    well.lead.send(Server.people.set_role(ann_id, :lead))
    well.lead.send(Server.people.set_role(ann_id, :engineer))
    well.lead.send(Server.people.set_disabled(ann_id, false))
    well.lead.send(Server.people.set_role(bo_id, :crew))
    well.lead.send(Server.people.set_disabled(bo_id, true))
    expect well.plan() == anns
  })
}

test "a take that races its own ending never leaves the jar taken" {
  on_well(well => {
    (ann_id, jar) = (id_of(well.lead, "ann"), well.jar(20, 4))
    (ending, taker) = (each("demotion", "disabling", "test"), each(0, 1))
    replies = tasks.map_index(2, i => {
      if i == taker { return well.ann.post_call(Server.takings.take_jar(jar)) }
      match ending {
        "demotion" => well.lead.post_call(Server.people.set_role(ann_id, :crew))
        "disabling" => well.lead.post_call(Server.people.set_disabled(ann_id, true))
        else => well.bo.post_call(Server.bench.record(entry(:failure, jar)))
      }
    })

    expect replies[1 - taker].status() < 300 and replies[taker].status() < 500
    expect well.rows().all(it => it.taking is none)
  })
}
