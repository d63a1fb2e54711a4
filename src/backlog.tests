import test_tabs { BrowserTab, css }
import server/scenarios
import ./mix_screens { save_mix }
import ./planner_screens { four_additives, record_a_bit_of_everything }
import ./rig { on_rig }

fn rows_on(tab: BrowserTab) -> List<Text> {
  tab.texts(css("tbody td")).chunks(5).map(row => row[..4].join("|"))
}

test "each untested pair of a saved mix is listed once, until it's tested"
    with scenarios, test_tabs {
  on_rig(rig => {
    expect rig.cy.open_tab("/untested").is_visible("No saved mix has an untested pair.")
    record_a_bit_of_everything(rig)
    _ = save_mix(rig, "Spud", four_additives)
    _ = save_mix(rig, "Pill", [("Salt", "10"), ("Oil", "3")])
    _ = save_mix(rig, "Light", [("Salt", "2"), ("Oil", "3")])
    expect rig.cy.open_tab("/untested").count(css("tbody a")) == 0

    tab = rig.ann.open_tab("/untested")
    expect tab.is_visible("The saved mixes are waiting on 4 bench tests.")
    expect rows_on(tab) == [
      "Oil + Salt|3 % vol + 10 lb/bbl|Fresh water|Spud · Pill",
      "Lime + Oil|4 kg/m³ + 3 % vol|Fresh water|Spud",
      "Lime + Salt|4 kg/m³ + 10 lb/bbl|Fresh water|Spud",
      "Oil + Salt|3 % vol + 2 lb/bbl|Fresh water|Light",
    ]

    tab.click("Record Oil + Salt at 3 % vol + 10 lb/bbl")
    tab.click("Yes, it passed")
    tab.click("Record test")
    expect tab.texts(css("tbody td:first-child")) == ["Lime + Oil", "Lime + Salt"]
  })
}
