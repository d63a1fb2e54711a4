// A small crew and catalog for scenes to start from, and what they do without a page.
import calls { Seen }
import time
import extra/data_table { Query }
import server/scenarios { TestClient }
import ../../share/marks { Outcome }
import ../../share/materials { Name, Unit }
import ../../share/mix { Mix }
import ../../share/pairs { Amount, Dose, Pair, amount_text }
import ../account { joined, signed_in }
import ../bench { Entry }
import ../bench_plan { ListedJar }
import ../catalog
import ../main { play }
import ../mixes
import ../people { invited }
import ../takings { Taking }

// Ann and Bo are mud engineers, and Cy is one of the crew. The rest are ids from the catalog.
pub data Rig {
  lead: TestClient,
  ann: TestClient,
  bo: TestClient,
  cy: TestClient,
  brine: Text,
  fresh: Text,
  lime: Text,
  gel: Text,
  oil: Text,
  salt: Text,
}

// Brine and lime are added out of the order of names, so that ids can't stand in for that. Gel and
// lime have different units, so that their amounts can't be swapped unnoticed.
pub fn on_rig(scene: fn(Rig)) {
  play(() => {
    lead = signed_in("lead")
    scene(Rig {
      lead,
      ann: invited("ann", :engineer).0,
      bo: invited("bo", :engineer).0,
      cy: joined("cy"),
      brine: lead.send(Server.catalog.add_fluid("KCl brine")),
      fresh: lead.send(Server.catalog.add_fluid("Fresh water")),
      lime: lead.send(Server.catalog.add_additive("Lime", :alkalinity, :kilograms_per_cubic_meter)),
      gel: lead.send(Server.catalog.add_additive("Gel", :viscosifier, :pounds_per_barrel)),
      oil: lead.send(Server.catalog.add_additive("Oil", :lubricant, :percent_by_volume)),
      salt: lead.send(Server.catalog.add_additive("Salt", :shale_inhibitor, :pounds_per_barrel)),
    })
  })
}

// ## Materials

pub fn Rig.add(self, name: Name, unit: Unit = :pounds_per_barrel) -> Text {
  @lead.send(Server.catalog.add_additive(name, :other, unit))
}

pub fn dose(additive_id: Str, amount: Amount) -> Dose { Dose { additive_id, amount } }

pub fn Rig.in_fresh(self, first: Dose, second: Dose) -> Pair {
  Pair { fluid_id: @fresh, first, second }
}

pub fn Rig.gel_and_lime(self, gel: Amount, lime: Amount) -> Pair {
  @in_fresh(dose(@gel, gel), dose(@lime, lime))
}

// For a scene with no rig. Has an engineer add two additives and a base fluid of their own.
pub fn new_pair(engineer: TestClient, name: Str) -> Pair {
  doses = ["gel", "lime"].map(kind => {
    dose(engineer.send(Server.catalog.add_additive("{name} {kind}", :other, :pounds_per_barrel)), 4)
  })

  Pair {
    fluid_id: engineer.send(Server.catalog.add_fluid("{name} brine")),
    first: doses[0],
    second: doses[1],
  }
}

// ## Tests

const usual_day = "2027-02-20"

pub fn entry(outcome: Outcome, pair: Pair, day: Str = usual_day) -> Entry {
  Entry {
    pair,
    outcome,
    tested_on: time.Date.parse(day) else panic("that isn't a date"),
    notes: "",
  }
}

// Returns the test's number. Bo records it, so that it isn't by Ann, who takes jars.
pub fn Rig.record(self, outcome: Outcome, pair: Pair, day: Str = usual_day) -> Int {
  @bo.send(Server.bench.record(entry(outcome, pair, day)))
}

pub fn Rig.retire(self, number: Int) { @bo.send(Server.bench.retire(number, "Dirty jar")) }

// For 20 of gel, 4 of lime, 3 of oil and 10 of salt, these give each mark at least once.
pub fn record_a_bit_of_everything(rig: Rig) {
  _ = rig.record(:failure, rig.gel_and_lime(20, 4))
  _ = rig.record(:pass, rig.gel_and_lime(25, 4))
  _ = rig.record(:pass, rig.gel_and_lime(20, 5).swapped())
  _ = rig.record(:pass, rig.in_fresh(dose(rig.gel, 20), dose(rig.oil, 3)))
  _ = rig.record(:failure, rig.in_fresh(dose(rig.gel, 20), dose(rig.oil, 8)))
  _ = rig.record(:failure, rig.in_fresh(dose(rig.salt, 5), dose(rig.gel, 10)))
  _ = rig.record(:pass, rig.in_fresh(dose(rig.salt, 9), dose(rig.lime, 4)))
}

pub const four_additives = [("Gel", "20"), ("Lime", "4"), ("Oil", "3"), ("Salt", "10")]

// ## Cy's mixes, and the bench plan

pub fn Rig.save(self, name: Name, pair: Pair) {
  mix = Mix { fluid_id: pair.fluid_id, doses: [pair.first, pair.second] }
  _ = @cy.send(Server.mixes.save(mix, name))
}

pub fn Rig.delete(self, name: Str) {
  listed = @cy.send(Server.mixes.list()).first_where(it => it.name == name) else panic("not saved")
  @cy.send(Server.mixes.delete(listed.id, Seen.of(@cy.send(Server.mixes.one(listed.id)).recipe)))
}

// One jar, of 20 + 4, serves all four.
pub fn on_rig_with_mixes(scene: fn(Rig)) {
  on_rig(rig => {
    rig.save("Spud", rig.gel_and_lime(20, 2))
    rig.save("Mid", rig.gel_and_lime(15, 3))
    rig.save("Deep", rig.gel_and_lime(10, 4))
    rig.save("Pill", rig.gel_and_lime(10, 2))
    scene(rig)
  })
}

pub fn Rig.listed_jars(self, query: Query = Query {}) -> List<ListedJar> {
  @cy.send(Server.bench_plan.list(query)).page.rows
}

// Each jar is written as in "20 + 4: Spud Mid", or once it's taken, "ann's 20 + 4: Spud Mid".
pub fn Rig.plan(self, query: Query = Query {}) -> List<Text> {
  @listed_jars(query).map(row => {
    amounts = "{amount_text(row.jar.first.amount)} + {amount_text(row.jar.second.amount)}"
    whose = if row.taking is some(taking) { "{taking.taker}'s " } else { "" }
    "{whose}{amounts}: {row.jar.mixes.join(" ")}"
  })
}

// The taking of the first jar on the plan that has one.
pub fn Rig.taking(self) -> Seen<Taking> {
  Seen.of(@listed_jars().filter_map(it => it.taking).first() else panic("no jar is taken"))
}
