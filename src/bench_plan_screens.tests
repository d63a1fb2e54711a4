// The Bench screen.
import test_tabs { BrowserTab, css }
import extra/data_table { Query }
import server/scenarios { wait }
import ../share/materials { Name }
import ../share/pairs { Pair }
import ../share/plans { Plan }
import ./bench_plan
import ./helpers/rig { dose }
import ./helpers/well { Well, on_empty_well, on_well }
import ./mixes
import ./takings

with scenarios, test_tabs

fn rows_on(tab: BrowserTab) -> List<Text> {
  tab.texts(css("tbody td")).chunks(7).map(row => row[..5].join("|"))
}

const joint = "Bentonite + Lime at 20 lb/bbl + 4 lb/bbl in Fresh water"

const joint_row =
  "Bentonite + Lime|20 lb/bbl + 4 lb/bbl|20 g + 4 g|Fresh water|Spud · Mid · Deep · Pill"

test "one jar, recorded from its button, passes four mixes" {
  on_well(well => {
    well.save("Sweep", Pair { ..well.jar(5, 1).swapped(), fluid_id: well.sea })
    sweep_row = "Bentonite + Lime|5 lb/bbl + 1 lb/bbl|5 g + 1 g|Seawater|Sweep"
    tab = well.ann.open_tab("/untested")
    expect tab.count(css("tbody tr")) == 5
    expect tab.is_visible("The saved mixes have 5 untested pairs.")
    tab.click("See the bench plan")
    expect rows_on(tab) == [joint_row, sweep_row]

    tab.type("Search", "pill")
    wait(2s)
    expect rows_on(tab) == [joint_row]
    tab.click("Record {joint}")
    expect tab.value("First amount") == "20" and tab.value("Second amount") == "4"
    tab.click("Yes, it passed")
    tab.click("Record test")
    expect tab.address() == "/bench?search=pill"
    expect well.cy.send(Server.mixes.list()).map(it => it.worst)
      == [:passed, :passed, :passed, :passed, :untested]
    tab.click("Bench")
    expect rows_on(tab) == [sweep_row]
  })
}

test "crew see the plan follow the mixes, with what to measure, and have no buttons" {
  on_empty_well(well => {
    tab = well.cy.open_tab("/bench")
    expect tab.is_visible("No saved mix has an untested pair.")
    (oil, glycol) = (well.add("Oil", :percent_by_volume), well.add("Glycol", :percent_by_volume))
    well.save("A", Pair { fluid_id: well.fresh, first: dose(glycol, 60), second: dose(oil, 10) })
    well.save("B", Pair { fluid_id: well.fresh, first: dose(glycol, 10), second: dose(oil, 40) })
    wait(2s)
    expect rows_on(tab) == ["Glycol + Oil|60 % vol + 40 % vol|210 mL + 140 mL|Fresh water|A · B"]
    expect tab.count(css("tbody a, tbody button")) == 0
  })
}

fn save_mix_of_11(well: Well) {
  doses = (List.filled_by(11, n => n)).map(
    n => dose(well.add(Name.of("X{n}") else panic("it's short")), 1)
  )
  _ = well.cy.send(Server.mixes.save(Plan { fluid_id: well.fresh, doses }, "Wide"))
}

test "55 jars are on pages of 25, 25 and 5" {
  on_empty_well(well => {
    save_mix_of_11(well)
    pages = [1, 2, 3].map(
      page => well.cy.open_tab("/bench?page={page}").texts(css("tbody td:first-child"))
    )
    expect pages.map(it => it.size) == [25, 25, 5]

    var expected = List<Text>()
    for one in 0..11 {
      for other in one + 1..11 { expected.push("X{one} + X{other}") }
    }

    expect pages[0] + pages[1] + pages[2] == expected

    // A page that has gone gives way to the last.
    tab = well.cy.open_tab("/bench?page=4")
    wait(2s)
    expect tab.texts(css("tbody td:first-child")) == pages[2]
  })
}

// ## Taking jars

fn takers_on(tab: BrowserTab) -> List<Text> { tab.texts(css("tbody td:nth-child(6)")) }
fn buttons_on(tab: BrowserTab) -> Text { tab.texts(css("tbody button, tbody a")).join(" ") }

test "everyone sees who took a jar and when, and only they and a lead can release it" {
  on_well(well => {
    (ann, bo) = (well.ann.open_tab("/bench"), well.bo.open_tab("/bench"))
    (cy, lead) = (well.cy.open_tab("/bench"), well.lead.open_tab("/bench"))
    expect takers_on(cy) == ["Nobody"] and buttons_on(bo) == "Take Record"
    ann.set_network(each(:ok, :lost_reply(1)))
    ann.click("Take {joint}")
    wait(2m)
    expect [ann, bo, cy, lead].map(buttons_on) == ["Release Record", "Record", "", "Release Record"]
    expect takers_on(cy) == ["ann Mar 1, 2027, 9:00 AM"] and rows_on(cy) == [joint_row]

    if each(true, false) {
      ann.click("Release {joint}")
    } else {
      lead.click("Release {joint}")
      expect lead.is_visible("Release ann's jar?")
      lead.click("Release jar")
    }

    wait(2s)
    expect takers_on(cy) == ["Nobody"] and buttons_on(bo) == "Take Record"
  })
}

test "someone whose take arrives second is told who has the jar" {
  on_well(well => {
    bo = well.bo.open_tab("/bench")
    bo.set_network(:late_request(5s))
    bo.click("Take {joint}")
    well.ann.send(Server.takings.take_jar(well.jar(20, 4)))
    wait(6s)
    expect bo.is_visible("ann has already taken this jar.")
  })
}

test "a lead who is deciding about one taking doesn't release the next" {
  on_well(well => {
    well.ann.send(Server.takings.take_jar(well.jar(20, 4)))
    lead = well.lead.open_tab("/bench")
    lead.click("Release {joint}")
    well.ann.send(Server.takings.release(well.taking()))
    well.bo.send(Server.takings.take_jar(well.jar(20, 4)))
    wait(2s)
    lead.click("Release jar")
    expect well.plan() == ["bo's 20 + 4: Spud Mid Deep Pill"]
  })
}

test "a taken jar that serves nothing says so, and can still be recorded" {
  on_well(well => {
    well.ann.send(Server.takings.take_jar(well.jar(20, 4)))
    _ = well.record(:failure, well.jar(15, 3))
    tab = well.ann.open_tab("/bench")
    expect tab.texts(css("tbody td:nth-child(5)")) == ["Pill", "No longer needed"]
    expect buttons_on(tab) == "Take Record Release Record"
  })
}

test "an engineer holds up to 50 jars, and can narrow the plan to them" {
  on_empty_well(well => {
    save_mix_of_11(well)
    for row in well.rows(Query { page_size: 50 }) {
      pair = Pair {
        fluid_id: well.fresh,
        first: row.jar.first.dose(),
        second: row.jar.second.dose(),
      }

      well.ann.send(Server.takings.take_jar(pair))
    }

    (ann, bo) = (well.ann.open_tab("/bench?page=3"), well.bo.open_tab("/bench"))
    last = "X9 + X10 at 1 lb/bbl + 1 lb/bbl in Fresh water"
    ann.click("Take {last}")
    expect ann.is_visible("You have 50 jars. Record or release one to make room.")
    well.ann.send(Server.takings.release(well.taking()))
    ann.click("Take {last}")
    expect buttons_on(ann).ends_with("Take Record Release Record")

    for tab in [ann, bo] { tab.click("My jars") }
    expect rows_on(ann).size == 25 and rows_on(ann)[0].starts_with("X0 + X2|")
    expect well.ann.send(Server.bench_plan.list(Query { filter: "mine:true" })).page.total == 50
    expect rows_on(bo) == []
    bo.click("My jars")
    expect rows_on(bo).size == 25
  })
}
