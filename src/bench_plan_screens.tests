// The Bench screen.
import test_tabs { BrowserTab, css }
import server/scenarios { wait }
import ../share/materials { Name }
import ../share/pairs { Pair }
import ../share/plans { Plan }
import ./mixes
import ./rig { dose }
import ./well { Well, on_empty_well, on_well }

with scenarios, test_tabs

fn rows_on(tab: BrowserTab) -> List<Text> {
  tab.texts(css("tbody td")).chunks(6).map(row => row[..5].join("|"))
}

const joint = "Bentonite + Lime at 20 lb/bbl + 4 lb/bbl in Fresh water"

const joint_row =
  "Bentonite + Lime|20 lb/bbl + 4 lb/bbl|20 g + 4 g|Fresh water|Spud · Mid · Deep · Pill"

test "one jar, recorded from its button, passes four mixes" {
  on_well(well => {
    well.save("Sweep", Pair { ..well.jar(5, 1).swapped(), fluid_id: well.sea })
    sweep_row = "Bentonite + Lime|5 lb/bbl + 1 lb/bbl|5 g + 1 g|Seawater|Sweep"
    tab = well.ann.open_tab("/untested")
    expect tab.count(css("tbody tr")) == 5
    expect tab.is_visible("The saved mixes have 5 untested pairs.")
    tab.click("See the bench plan")
    expect rows_on(tab) == [joint_row, sweep_row]

    tab.type("Search", "pill")
    wait(2s)
    expect rows_on(tab) == [joint_row]
    tab.click("Record {joint}")
    expect tab.value("First amount") == "20" and tab.value("Second amount") == "4"
    tab.click("Yes, it passed")
    tab.click("Record test")
    expect tab.address() == "/bench?search=pill"
    expect well.cy.send(Server.mixes.list()).map(it => it.worst)
      == [:passed, :passed, :passed, :passed, :untested]
    tab.click("Bench")
    expect rows_on(tab) == [sweep_row]
  })
}

test "crew see the plan follow the mixes, with what to measure, and have no buttons" {
  on_empty_well(well => {
    tab = well.cy.open_tab("/bench")
    expect tab.is_visible("No saved mix has an untested pair.")
    (oil, glycol) = (well.add("Oil", :percent_by_volume), well.add("Glycol", :percent_by_volume))
    well.save("A", Pair { fluid_id: well.fresh, first: dose(glycol, 60), second: dose(oil, 10) })
    well.save("B", Pair { fluid_id: well.fresh, first: dose(glycol, 10), second: dose(oil, 40) })
    wait(2s)
    expect rows_on(tab) == ["Glycol + Oil|60 % vol + 40 % vol|210 mL + 140 mL|Fresh water|A · B"]
    expect tab.count(css("tbody a, tbody button")) == 0
  })
}

fn save_mix_of_11(well: Well) {
  doses = (List.filled_by(11, n => n)).map(
    n => dose(well.add(Name.of("X{n}") else panic("it's short")), 1)
  )
  _ = well.cy.send(Server.mixes.save(Plan { fluid_id: well.fresh, doses }, "Wide"))
}

test "55 jars are on pages of 25, 25 and 5" {
  on_empty_well(well => {
    save_mix_of_11(well)
    pages = [1, 2, 3].map(
      page => well.cy.open_tab("/bench?page={page}").texts(css("tbody td:first-child"))
    )
    expect pages.map(it => it.size) == [25, 25, 5]

    var expected = List<Text>()
    for one in 0..11 {
      for other in one + 1..11 { expected.push("X{one} + X{other}") }
    }

    expect pages[0] + pages[1] + pages[2] == expected
  })
}
