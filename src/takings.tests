import tasks
import extra/data_table { Query }
import server/scenarios { kill, start, wait }
import ../share/marks { Outcome }
import ./backlog
import ./bench
import ./catalog
import ./helpers/rig { Rig, entry, on_rig_with_mixes }
import ./people { id_of }

with scenarios

const free: List<Text> = ["20 + 4: Spud Mid Deep Pill"]
const anns: List<Text> = ["ann's 20 + 4: Spud Mid Deep Pill"]

fn ann_takes_the_jar(rig: Rig) {
  rig.ann.send(Server.takings.take_jar(rig.gel_and_lime(20, 4)))
}

test "of two engineers who take a jar at the same moment, one gets it and the other is told who" {
  on_rig_with_mixes(rig => {
    (people, jars) =
      ([rig.ann, rig.bo], [rig.gel_and_lime(20, 4), rig.gel_and_lime(20, 4).swapped()])
    replies = tasks.map_index(2, i => people[i].post_call(Server.takings.take_jar(jars[i])))
    winner = replies.find_where(it => it.status() < 300) else panic("nobody got it")
    name = ["ann", "bo"][winner]
    expect replies[1 - winner].contains("{name} has already taken this jar.")
    expect rig.plan() == ["{name}'s 20 + 4: Spud Mid Deep Pill"]
    expect people[winner].post_call(Server.takings.take_jar(jars[0]))
      .contains("You already have this jar.")
  })
}

test "crew can't take a jar, and nobody can take one that isn't on the plan" {
  on_rig_with_mixes(rig => {
    joint = rig.gel_and_lime(20, 4)
    expect rig.cy.send(Server.takings.take_jar(joint)) fails e and e.kind is :forbidden
    for jar in [
      rig.gel_and_lime(20, 2),
      rig.gel_and_lime(20, 4.001),
      rig.gel_and_lime(4, 20),
      Pair { ..joint, fluid_id: rig.brine },
      Pair { ..joint, fluid_id: "gone" },
      Pair { ..joint, second: joint.first },
    ] {
      expect rig.ann.post_call(Server.takings.take_jar(jar)).contains("no longer on the plan.")
    }

    expect rig.plan() == free
  })
}

test "a taken jar keeps its amounts through new mixes and a restart, until it's released" {
  on_rig_with_mixes(rig => {
    ann_takes_the_jar(rig)
    rig.save("Heavy", rig.gel_and_lime(25, 1))
    seen = rig.taking()
    expect rig.plan() == anns + ["25 + 1: Heavy"]
    kill()
    start([])
    expect rig.plan() == anns + ["25 + 1: Heavy"] and rig.taking().value == seen.value
    expect rig.cy.send(Server.backlog.list(Query {})).page.rows.size == 5

    expect rig.bo.send(Server.takings.release(seen)) fails e and e.kind is :forbidden
    rig.lead.send(Server.takings.release(seen))
    expect rig.plan() == ["25 + 4: Spud Mid Deep Pill Heavy"]
    expect rig.bo.post_call(Server.takings.take_jar(rig.gel_and_lime(25, 1)))
      .contains("no longer on the plan.")
  })
}

test "a release from an old screen leaves a later taking, and does nothing to a free jar" {
  on_rig_with_mixes(rig => {
    ann_takes_the_jar(rig)
    seen = rig.taking()
    for _ in 0..2 { rig.ann.send(Server.takings.release(seen)) }
    expect rig.plan() == free

    wait(1m)
    (taker, name) = each((rig.ann, "ann"), (rig.bo, "bo"))
    taker.send(Server.takings.take_jar(rig.gel_and_lime(20, 4)))
    expect rig.lead.post_call(Server.takings.release(seen)).contains("changed since you saw it")
    expect rig.plan() == ["{name}'s 20 + 4: Spud Mid Deep Pill"]
  })
}

test "a taken jar serves nothing while a failure counts against it" {
  on_rig_with_mixes(rig => {
    ann_takes_the_jar(rig)
    number = rig.record(:failure, rig.gel_and_lime(15, 3))
    expect rig.plan() == ["10 + 2: Pill", "ann's 20 + 4: "]
    rig.retire(number)
    expect rig.plan() == anns
  })
}

test "two taken jars can serve one mix" {
  on_rig_with_mixes(rig => {
    _ = rig.record(:failure, rig.gel_and_lime(20, 4))
    rig.ann.send(Server.takings.take_jar(rig.gel_and_lime(20, 2)))
    expect rig.plan() == ["15 + 4: Mid Deep", "ann's 20 + 2: Spud Pill"]
    rig.bo.send(Server.takings.take_jar(rig.gel_and_lime(15, 4)))
    expect rig.plan() == ["bo's 15 + 4: Mid Deep Pill", "ann's 20 + 2: Spud Pill"]
  })
}

// Returns what the lead is told on trying to remove lime, and then fresh water.
fn removals(rig: Rig) -> List<Text> {
  stock = rig.lead.send(Server.catalog.list())
  lime = stock.additive(rig.lime) else panic("it was added")
  [
    rig.lead.post_call(Server.catalog.remove_additive(Seen.of(lime))),
    rig.lead.post_call(Server.catalog.remove_fluid(Seen.of(stock.fluids[0]))),
  ].map(reply => {
    if reply.status() < 300 { return "removed" }
    expect reply.contains("has to stay, since it's in a jar that someone has taken.")
    "kept"
  })
}

fn delete_the_mixes(rig: Rig) {
  for name in ["Spud", "Mid", "Deep", "Pill"] { rig.delete(name) }
}

test "a taken jar outlasts its mixes, and keeps its materials in the catalog" {
  on_rig_with_mixes(rig => {
    ann_takes_the_jar(rig)
    delete_the_mixes(rig)
    expect rig.plan() == ["ann's 20 + 4: "] and removals(rig) == ["kept", "kept"]
    rig.ann.send(Server.takings.release(rig.taking()))
    expect rig.plan() == [] and removals(rig) == ["removed", "removed"]
  })
}

// ## Other ways in which a taking ends

test "anyone's test of exactly that jar ends a taking, and retiring it doesn't bring that back" {
  on_rig_with_mixes(rig => {
    ann_takes_the_jar(rig)
    outcome = each(Outcome.all)
    number = rig.record(outcome, rig.gel_and_lime(20, 4).swapped())
    expect rig.plan().size == if outcome == :pass { 0 } else { 3 }
    expect rig.listed_jars().all(it => it.taking is none)
    rig.retire(number)
    expect rig.plan() == free
  })
}

test "a test of another jar ends no taking, even if it leaves no need" {
  on_rig_with_mixes(rig => {
    ann_takes_the_jar(rig)
    _ = rig.record(:pass, Pair { ..rig.gel_and_lime(20, 4), fluid_id: rig.brine })
    _ = rig.record(:failure, rig.gel_and_lime(20.001, 4.001))
    expect rig.plan() == anns
    rig.retire(2)
    _ = rig.record(:pass, rig.gel_and_lime(20, 4.001))
    expect rig.plan() == ["ann's 20 + 4: "]
  })
}

test "a taking ends for good when its taker becomes crew or is disabled" {
  on_rig_with_mixes(rig => {
    ann_takes_the_jar(rig)
    delete_the_mixes(rig)
    (ann_id, is_demoted) = (id_of(rig.lead, "ann"), each(true, false))
    for is_out in [true, false] {
      if is_demoted {
        rig.lead.send(Server.people.set_role(ann_id, if is_out { :crew } else { :engineer }))
      } else {
        rig.lead.send(Server.people.set_disabled(ann_id, is_out))
      }

      expect rig.plan() == []
    }

    expect removals(rig) == ["removed", "removed"]
  })
}

test "a taker keeps their jar as a lead or an engineer, and when someone else leaves" {
  on_rig_with_mixes(rig => {
    ann_takes_the_jar(rig)
    (ann_id, bo_id) = (id_of(rig.lead, "ann"), id_of(rig.lead, "bo"))
    rig.lead.send(Server.people.set_role(ann_id, :lead))
    rig.lead.send(Server.people.set_role(ann_id, :engineer))
    rig.lead.send(Server.people.set_disabled(ann_id, false))
    rig.lead.send(Server.people.set_role(bo_id, :crew))
    rig.lead.send(Server.people.set_disabled(bo_id, true))
    expect rig.plan() == anns
  })
}

test "a take that races its own ending never leaves the jar taken" {
  on_rig_with_mixes(rig => {
    (ann_id, jar) = (id_of(rig.lead, "ann"), rig.gel_and_lime(20, 4))
    (ending, taker) = (each("demotion", "disabling", "test"), each(0, 1))
    replies = tasks.map_index(2, i => {
      if i == taker { return rig.ann.post_call(Server.takings.take_jar(jar)) }
      match ending {
        "demotion" => rig.lead.post_call(Server.people.set_role(ann_id, :crew))
        "disabling" => rig.lead.post_call(Server.people.set_disabled(ann_id, true))
        else => rig.bo.post_call(Server.bench.record(entry(:failure, jar)))
      }
    })

    expect replies[1 - taker].status() < 300 and replies[taker].status() < 500
    expect rig.listed_jars().all(it => it.taking is none)
  })
}
