import test_tabs { BrowserTab, css }
import server/scenarios
import ../share/pairs { Amount, Thousandths }
import ../share/plans { Plan }
import ./mixes
import ./mix_screens { save_mix }
import ./planner_screens { four_additives, record_a_bit_of_everything }
import ./rig { Rig, dose, on_rig }

fn rows_on(tab: BrowserTab) -> List<Text> {
  tab.texts(css("tbody td")).chunks(5).map(row => row[..4].join("|"))
}

test "each untested pair of a saved mix is listed once, until it's tested"
    with scenarios, test_tabs {
  on_rig(rig => {
    expect rig.cy.open_tab("/untested").is_visible("No saved mix has an untested pair.")
    record_a_bit_of_everything(rig)
    _ = save_mix(rig, "Spud", four_additives)
    _ = save_mix(rig, "Pill", [("Salt", "10"), ("Oil", "3")])
    _ = save_mix(rig, "Light", [("Salt", "2"), ("Oil", "3")])
    expect rig.cy.open_tab("/untested").count(css("tbody a")) == 0

    tab = rig.ann.open_tab("/untested")
    expect tab.is_visible("The saved mixes are waiting on 4 bench tests.")
    expect rows_on(tab) == [
      "Oil + Salt|3 % vol + 10 lb/bbl|Fresh water|Spud · Pill",
      "Lime + Oil|4 kg/m³ + 3 % vol|Fresh water|Spud",
      "Lime + Salt|4 kg/m³ + 10 lb/bbl|Fresh water|Spud",
      "Oil + Salt|3 % vol + 2 lb/bbl|Fresh water|Light",
    ]

    tab.click("Record Oil + Salt at 3 % vol + 10 lb/bbl")
    tab.click("Yes, it passed")
    tab.click("Record test")
    expect tab.texts(css("tbody td:first-child")) == ["Lime + Oil", "Lime + Salt"]
  })
}

fn column_at(rig: Rig, address: Str, column: Int) -> List<Text> {
  rig.cy.open_tab(address).texts(css("tbody td:nth-child({column})"))
}

test "the list can be searched, filtered and sorted" with scenarios, test_tabs {
  on_rig(rig => {
    _ = rig.cy.send(
      Server.mixes.save(
        Plan { fluid_id: rig.brine, doses: [dose(rig.lime, 4), dose(rig.oil, 3)] },
        "Sweep",
      )
    )
    _ = rig.cy.send(
      Server.mixes.save(
        Plan { fluid_id: rig.fresh, doses: [dose(rig.oil, 3), dose(rig.salt, 10)] },
        "Pill",
      )
    )
    _ = rig.cy.send(
      Server.mixes.save(
        Plan { fluid_id: rig.brine, doses: [dose(rig.gel, 20), dose(rig.salt, 7.5)] },
        "Spud",
      )
    )
    for (query, expected) in [
      ("", "Sweep Pill Spud"),
      ("search=SALT+oil", "Pill"),
      ("search=7.5", "Spud"),
      ("search=sweep+brine", "Sweep"),
      ("filter=fluid:{rig.brine}", "Sweep Spud"),
      ("sort=additives", "Spud Sweep Pill"),
      ("sort=fluid", "Pill Sweep Spud"),
      ("sort=-mixes", "Sweep Spud Pill"),
    ] {
      expect column_at(rig, "/untested?{query}", 4).join(" ") == expected
    }

    tab = rig.cy.open_tab("/untested")
    tab.type("Search", "gel")
    scenarios.wait(2s)
    expect rows_on(tab) == ["Gel + Salt|20 lb/bbl + 7.5 lb/bbl|KCl brine|Spud"]
    expect tab.is_visible("The saved mixes are waiting on 3 bench tests.")
  })
}

test "the pages have every jar once, and recording one leads back to its page"
    with scenarios, test_tabs {
  on_rig(rig => {
    amounts = List.filled_by(
      27,
      n => Amount.of(Thousandths.units(1_000 * (n + 1))) else panic("it's above 0"),
    )
    for gel in amounts {
      _ = rig.cy.send(
        Server.mixes.save(
          Plan { fluid_id: rig.fresh, doses: [dose(rig.gel, gel), dose(rig.lime, 4)] },
          "Spud",
        )
      )
    }

    expect column_at(rig, "/untested", 2) + column_at(rig, "/untested?page=2", 2)
      == List.filled_by(27, n => "{n + 1} lb/bbl + 4 kg/m³")

    tab = rig.ann.open_tab("/untested?page=2")
    for label in ["Record Gel + Lime at 27 lb/bbl + 4 kg/m³", "No, it failed", "Record test"] {
      tab.click(label)
    }

    expect tab.address() == "/untested?page=2"
    expect tab.is_visible("The saved mixes are waiting on 26 bench tests.")
    expect rows_on(tab) == ["Gel + Lime|26 lb/bbl + 4 kg/m³|Fresh water|Spud"]

    // Once its last jar has gone, a page gives way to the one before.
    _ = rig.record(:failure, rig.gel_and_lime(26, 4))
    scenarios.wait(2s)
    expect rows_on(tab).size == 25
  })
}
