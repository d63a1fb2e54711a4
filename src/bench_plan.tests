import server/scenarios
import ./helpers/rig { dose, on_rig, on_rig_with_mixes }

with scenarios

test "jars go by how many mixes they serve, then by their additives' names, then by their fluid's" {
  on_rig(rig => {
    (ten, two) = (rig.add("ash 10"), rig.add("Ash 2"))
    for (fluid_id, one, other) in [
      (rig.fresh, rig.lime, rig.gel),
      (rig.brine, rig.lime, ten),
      (rig.fresh, ten, rig.lime),
      (rig.brine, rig.gel, ten),
      (rig.brine, rig.lime, two),
      (rig.brine, rig.lime, rig.gel),
      (rig.brine, rig.gel, rig.lime),
    ] {
      rig.save("Mix", Pair { fluid_id, first: dose(one, 1), second: dose(other, 2) })
    }

    expect rig.listed_jars().map(row => {
      "{row.jar.first.additive.name} + {row.jar.second.additive.name} in {row.jar.fluid.name}"
    })
      == [
        "Gel + Lime in KCl brine",
        "Ash 2 + Lime in KCl brine",
        "ash 10 + Gel in KCl brine",
        "ash 10 + Lime in Fresh water",
        "ash 10 + Lime in KCl brine",
        "Gel + Lime in Fresh water",
      ]
  })
}

test "a search, a filter or a page chooses among the jars, and changes none" {
  on_rig_with_mixes(rig => {
    rig.save("Sweep", Pair { ..rig.gel_and_lime(5, 1), fluid_id: rig.brine })
    (joint, sweep) = ("20 + 4: Spud Mid Deep Pill", "5 + 1: Sweep")
    expect rig.plan(Query { search: "pill" }) == [joint]
    expect rig.plan(Query { search: "LIME brine 5" }) == [sweep]
    expect rig.plan(Query { search: "pill sweep" }) == []
    expect rig.plan(Query { filter: "fluid:{rig.brine}" }) == [sweep]
    expect rig.plan(Query { filter: "fluid:{rig.brine},fluid:{rig.fresh}" }) == [joint, sweep]
    expect rig.plan(Query { search: "lime", page: 2, page_size: 1 }) == [sweep]

    found = rig.cy.send(Server.bench_plan.list(Query { search: "pill" }))
    expect found.size == 2 and found.page.total == 1
  })
}
