import server/scenarios
import ./helpers/rig { dose }
import ./helpers/well { on_empty_well, on_well }

with scenarios

test "jars go by how many mixes they serve, then by their additives' names, then by their fluid's" {
  on_empty_well(well => {
    (ten, two) = (well.add("ash 10"), well.add("Ash 2"))
    for (fluid_id, one, other) in [
      (well.fresh, well.lime, well.bentonite),
      (well.sea, well.lime, ten),
      (well.fresh, ten, well.lime),
      (well.sea, well.bentonite, ten),
      (well.sea, well.lime, two),
      (well.sea, well.lime, well.bentonite),
      (well.sea, well.bentonite, well.lime),
    ] {
      well.save("Mix", Pair { fluid_id, first: dose(one, 1), second: dose(other, 2) })
    }

    expect well.rows().map(row => {
      "{row.jar.first.additive.name} + {row.jar.second.additive.name} in {row.jar.fluid.name}"
    })
      == [
        "Bentonite + Lime in Seawater",
        "Ash 2 + Lime in Seawater",
        "ash 10 + Bentonite in Seawater",
        "ash 10 + Lime in Fresh water",
        "ash 10 + Lime in Seawater",
        "Bentonite + Lime in Fresh water",
      ]
  })
}

test "a search, a filter or a page chooses among the jars, and changes none" {
  on_well(well => {
    well.save("Sweep", Pair { ..well.jar(5, 1), fluid_id: well.sea })
    (joint, sweep) = ("20 + 4: Spud Mid Deep Pill", "5 + 1: Sweep")
    expect well.plan(Query { search: "pill" }) == [joint]
    expect well.plan(Query { search: "LIME seawater 5" }) == [sweep]
    expect well.plan(Query { search: "pill sweep" }) == []
    expect well.plan(Query { filter: "fluid:{well.sea}" }) == [sweep]
    expect well.plan(Query { filter: "fluid:{well.sea},fluid:{well.fresh}" }) == [joint, sweep]
    expect well.plan(Query { search: "lime", page: 2, page_size: 1 }) == [sweep]

    found = well.cy.send(Server.bench_plan.list(Query { search: "pill" }))
    expect found.size == 2 and found.page.total == 1
  })
}
