// One well's mixes of bentonite and lime, for scenes about the bench plan to start from.
import calls { Seen }
import extra/data_table { Query }
import server/scenarios { TestClient }
import ../../share/marks { Outcome }
import ../../share/materials { Name, Unit }
import ../../share/pairs { Amount, Pair, amount_text }
import ../../share/plans { Plan }
import ../account { joined, signed_in }
import ../bench
import ../bench_plan { ListedJar }
import ../catalog
import ../main { play }
import ../mixes
import ../people { invited }
import ./rig { dose, entry }
import ../takings { Taking }

// Ann and Bo are engineers, and Cy is crew. Both additives are in lb/bbl.
pub data Well {
  lead: TestClient,
  ann: TestClient,
  bo: TestClient,
  cy: TestClient,
  fresh: Text,
  sea: Text,
  lime: Text,
  bentonite: Text,
}

// The materials are added against the order of their names, so their ids can't stand in for that.
pub fn on_empty_well(scene: fn(Well)) {
  play(() => {
    lead = signed_in("lead")
    sea = lead.send(Server.catalog.add_fluid("Seawater"))
    lime = lead.send(Server.catalog.add_additive("Lime", :alkalinity, :pounds_per_barrel))
    scene(Well {
      lead,
      ann: invited("ann", :engineer).0,
      bo: invited("bo", :engineer).0,
      cy: joined("cy"),
      fresh: lead.send(Server.catalog.add_fluid("Fresh water")),
      sea,
      lime,
      bentonite: lead.send(Server.catalog.add_additive("Bentonite", :other, :pounds_per_barrel)),
    })
  })
}

pub fn on_well(scene: fn(Well)) {
  on_empty_well(well => {
    well.save("Spud", well.jar(20, 2))
    well.save("Mid", well.jar(15, 3))
    well.save("Deep", well.jar(10, 4))
    well.save("Pill", well.jar(10, 2))
    scene(well)
  })
}

pub fn Well.jar(self, bentonite: Amount, lime: Amount) -> Pair {
  Pair { fluid_id: @fresh, first: dose(@bentonite, bentonite), second: dose(@lime, lime) }
}

pub fn Well.add(self, name: Name, unit: Unit = :pounds_per_barrel) -> Text {
  @lead.send(Server.catalog.add_additive(name, :other, unit))
}

pub fn Well.save(self, name: Name, pair: Pair) {
  plan = Plan { fluid_id: pair.fluid_id, doses: [pair.first, pair.second] }
  _ = @cy.send(Server.mixes.save(plan, name))
}

pub fn Well.delete(self, name: Str) {
  listed = @cy.send(Server.mixes.list()).first_where(it => it.name == name) else panic("not saved")
  @cy.send(Server.mixes.delete(listed.id, Seen.of(@cy.send(Server.mixes.one(listed.id)).recipe)))
}

// Has Bo record a test, and returns its number.
pub fn Well.record(self, outcome: Outcome, pair: Pair) -> Int {
  @bo.send(Server.bench.record(entry(outcome, pair)))
}

pub fn Well.retire(self, number: Int) { @bo.send(Server.bench.retire(number, "Dirty jar")) }

pub fn Well.rows(self, query: Query = Query {}) -> List<ListedJar> {
  @cy.send(Server.bench_plan.list(query)).page.rows
}

// Each jar is written as in "20 + 4: Spud Mid", or once it's taken, "ann's 20 + 4: Spud Mid".
pub fn Well.plan(self, query: Query = Query {}) -> List<Text> {
  @rows(query).map(row => {
    amounts = "{amount_text(row.jar.first.amount)} + {amount_text(row.jar.second.amount)}"
    whose = if row.taking is some(taking) { "{taking.taker}'s " } else { "" }
    "{whose}{amounts}: {row.jar.mixes.join(" ")}"
  })
}

// The taking of the first jar on the plan that has one.
pub fn Well.taking(self) -> Seen<Taking> {
  Seen.of(@rows().filter_map(it => it.taking).first() else panic("no jar is taken"))
}
