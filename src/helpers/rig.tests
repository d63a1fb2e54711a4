// A small crew and catalog for scenes to start from.
import time
import server/scenarios { TestClient }
import ../../share/marks { Outcome }
import ../../share/pairs { Amount, Dose, Pair }
import ../account { joined, signed_in }
import ../bench { Entry }
import ../catalog
import ../main { play }
import ../people { invited }

// Ann is a mud engineer, and Cy is one of the crew. The rest are ids from the catalog.
pub data Rig {
  lead: TestClient,
  ann: TestClient,
  cy: TestClient,
  fresh: Text,
  brine: Text,
  gel: Text,
  lime: Text,
  oil: Text,
  salt: Text,
}

pub fn on_rig(scene: fn(Rig)) { play(() => scene(new_rig())) }

pub fn new_rig() -> Rig {
  lead = signed_in("lead")
  Rig {
    lead,
    ann: invited("ann", :engineer).0,
    cy: joined("cy"),
    fresh: lead.send(Server.catalog.add_fluid("Fresh water")),
    brine: lead.send(Server.catalog.add_fluid("KCl brine")),
    gel: lead.send(Server.catalog.add_additive("Gel", :viscosifier, :pounds_per_barrel)),
    lime: lead.send(Server.catalog.add_additive("Lime", :alkalinity, :kilograms_per_cubic_meter)),
    oil: lead.send(Server.catalog.add_additive("Oil", :lubricant, :percent_by_volume)),
    salt: lead.send(Server.catalog.add_additive("Salt", :shale_inhibitor, :pounds_per_barrel)),
  }
}

pub fn dose(additive_id: Str, amount: Amount) -> Dose { Dose { additive_id, amount } }

pub fn Rig.in_fresh(self, first: Dose, second: Dose) -> Pair {
  Pair { fluid_id: @fresh, first, second }
}

pub fn Rig.gel_and_lime(self, gel: Amount, lime: Amount) -> Pair {
  @in_fresh(dose(@gel, gel), dose(@lime, lime))
}

pub fn entry(outcome: Outcome, pair: Pair, day: Str = "2027-02-20") -> Entry {
  Entry {
    pair,
    outcome,
    tested_on: time.Date.parse(day) else panic("that isn't a date"),
    notes: "",
  }
}

// Has Ann record a test, and returns its number.
pub fn Rig.record(self, outcome: Outcome, pair: Pair) -> Int {
  @ann.send(Server.bench.record(entry(outcome, pair)))
}

// For 20 of gel, 4 of lime, 3 of oil and 10 of salt, these give each mark at least once.
pub fn record_a_bit_of_everything(rig: Rig) {
  _ = rig.record(:failure, rig.gel_and_lime(20, 4))
  _ = rig.record(:pass, rig.gel_and_lime(25, 4))
  _ = rig.record(:pass, rig.gel_and_lime(20, 5).swapped())
  _ = rig.record(:pass, rig.in_fresh(dose(rig.gel, 20), dose(rig.oil, 3)))
  _ = rig.record(:failure, rig.in_fresh(dose(rig.gel, 20), dose(rig.oil, 8)))
  _ = rig.record(:failure, rig.in_fresh(dose(rig.salt, 5), dose(rig.gel, 10)))
  _ = rig.record(:pass, rig.in_fresh(dose(rig.salt, 9), dose(rig.lime, 4)))
}

pub const four_additives = [("Gel", "20"), ("Lime", "4"), ("Oil", "3"), ("Salt", "10")]

// For a scene with no rig. Has an engineer add two additives and a base fluid of their own.
pub fn new_pair(engineer: TestClient, name: Str) -> Pair {
  doses = ["gel", "lime"].map(kind => {
    dose(engineer.send(Server.catalog.add_additive("{name} {kind}", :other, :pounds_per_barrel)), 4)
  })

  Pair {
    fluid_id: engineer.send(Server.catalog.add_fluid("{name} brine")),
    first: doses[0],
    second: doses[1],
  }
}
