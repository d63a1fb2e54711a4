// The Bench screen.
import test_tabs { BrowserTab, css }
import extra/data_table { Query }
import server/scenarios { wait }
import ../share/materials { Name }
import ../share/mix { Mix }
import ../share/pairs { Pair }
import ./bench_plan
import ./helpers/rig { Rig, dose, on_rig, on_rig_with_mixes }
import ./mixes
import ./takings

with scenarios, test_tabs

fn rows_on(tab: BrowserTab) -> List<Text> {
  tab.texts(css("tbody td")).chunks(7).map(row => row[..5].join("|"))
}

const joint = "Gel + Lime at 20 lb/bbl + 4 kg/m³ in Fresh water"

const joint_row = "Gel + Lime|20 lb/bbl + 4 kg/m³|20 g + 1.4 g|Fresh water|Spud · Mid · Deep · Pill"

test "one jar, recorded from its button, passes four mixes" {
  on_rig_with_mixes(rig => {
    rig.save("Sweep", Pair { ..rig.gel_and_lime(5, 1).swapped(), fluid_id: rig.brine })
    sweep_row = "Gel + Lime|5 lb/bbl + 1 kg/m³|5 g + 0.35 g|KCl brine|Sweep"
    tab = rig.ann.open_tab("/untested")
    expect tab.count(css("tbody tr")) == 5
    expect tab.is_visible("The saved mixes have 5 untested pairs.")
    tab.click("See the bench plan")
    expect rows_on(tab) == [joint_row, sweep_row]

    tab.type("Search", "pill")
    wait(2s)
    expect rows_on(tab) == [joint_row]
    tab.click("Record {joint}")
    expect tab.value("First amount") == "20" and tab.value("Second amount") == "4"
    tab.click("Yes, it passed")
    tab.click("Record test")
    expect tab.address() == "/bench?search=pill"
    expect rig.cy.send(Server.mixes.list()).map(it => it.worst)
      == [:passed, :passed, :passed, :passed, :untested]
    tab.click("Bench")
    expect rows_on(tab) == [sweep_row]
  })
}

test "crew see the plan follow the mixes, with what to measure, and have no buttons" {
  on_rig(rig => {
    tab = rig.cy.open_tab("/bench")
    expect tab.is_visible("No saved mix has an untested pair.")
    glycol = rig.add("Glycol", :percent_by_volume)
    rig.save("A", Pair { fluid_id: rig.fresh, first: dose(glycol, 60), second: dose(rig.oil, 10) })
    rig.save("B", Pair { fluid_id: rig.fresh, first: dose(glycol, 10), second: dose(rig.oil, 40) })
    wait(2s)
    expect rows_on(tab) == ["Glycol + Oil|60 % vol + 40 % vol|210 mL + 140 mL|Fresh water|A · B"]
    expect tab.count(css("tbody a, tbody button")) == 0
  })
}

fn save_mix_of_11(rig: Rig) {
  doses = (List.filled_by(11, n => n)).map(
    n => dose(rig.add(Name.of("X{n}") else panic("it's short")), 1)
  )
  _ = rig.cy.send(Server.mixes.save(Mix { fluid_id: rig.fresh, doses }, "Wide"))
}

test "55 jars are on pages of 25, 25 and 5" {
  on_rig(rig => {
    save_mix_of_11(rig)
    pages = [1, 2, 3].map(
      page => rig.cy.open_tab("/bench?page={page}").texts(css("tbody td:first-child"))
    )
    expect pages.map(it => it.size) == [25, 25, 5]

    var expected = List<Text>()
    for one in 0..11 {
      for other in one + 1..11 { expected.push("X{one} + X{other}") }
    }

    expect pages[0] + pages[1] + pages[2] == expected

    // A page that has gone gives way to the last.
    tab = rig.cy.open_tab("/bench?page=4")
    wait(2s)
    expect tab.texts(css("tbody td:first-child")) == pages[2]
  })
}

// ## Taking jars

fn takers_on(tab: BrowserTab) -> List<Text> { tab.texts(css("tbody td:nth-child(6)")) }
fn buttons_on(tab: BrowserTab) -> Text { tab.texts(css("tbody button, tbody a")).join(" ") }

test "everyone sees who took a jar and when, and only they and a lead can release it" {
  on_rig_with_mixes(rig => {
    (ann, bo) = (rig.ann.open_tab("/bench"), rig.bo.open_tab("/bench"))
    (cy, lead) = (rig.cy.open_tab("/bench"), rig.lead.open_tab("/bench"))
    expect takers_on(cy) == ["Nobody"] and buttons_on(bo) == "Take Record"
    ann.set_network(each(:ok, :lost_reply(1)))
    ann.click("Take {joint}")
    wait(2m)
    expect [ann, bo, cy, lead].map(buttons_on) == ["Release Record", "Record", "", "Release Record"]
    expect takers_on(cy) == ["ann Mar 1, 2027, 9:00 AM"] and rows_on(cy) == [joint_row]

    if each(true, false) {
      ann.click("Release {joint}")
    } else {
      lead.click("Release {joint}")
      expect lead.is_visible("Release ann's jar?")
      lead.click("Release jar")
    }

    wait(2s)
    expect takers_on(cy) == ["Nobody"] and buttons_on(bo) == "Take Record"
  })
}

test "someone whose take arrives second is told who has the jar" {
  on_rig_with_mixes(rig => {
    bo = rig.bo.open_tab("/bench")
    bo.set_network(:late_request(5s))
    bo.click("Take {joint}")
    rig.ann.send(Server.takings.take_jar(rig.gel_and_lime(20, 4)))
    wait(6s)
    expect bo.is_visible("ann has already taken this jar.")
  })
}

test "a lead who is deciding about one taking doesn't release the next" {
  on_rig_with_mixes(rig => {
    rig.ann.send(Server.takings.take_jar(rig.gel_and_lime(20, 4)))
    lead = rig.lead.open_tab("/bench")
    lead.click("Release {joint}")
    rig.ann.send(Server.takings.release(rig.taking()))
    rig.bo.send(Server.takings.take_jar(rig.gel_and_lime(20, 4)))
    wait(2s)
    lead.click("Release jar")
    expect rig.plan() == ["bo's 20 + 4: Spud Mid Deep Pill"]
  })
}

test "a taken jar that serves nothing says so, and can still be recorded" {
  on_rig_with_mixes(rig => {
    rig.ann.send(Server.takings.take_jar(rig.gel_and_lime(20, 4)))
    _ = rig.record(:failure, rig.gel_and_lime(15, 3))
    tab = rig.ann.open_tab("/bench")
    expect tab.texts(css("tbody td:nth-child(5)")) == ["Pill", "No longer needed"]
    expect buttons_on(tab) == "Take Record Release Record"
  })
}

test "an engineer holds up to 50 jars, and can narrow the plan to them" {
  on_rig(rig => {
    save_mix_of_11(rig)
    for row in rig.listed_jars(Query { page_size: 50 }) {
      pair = Pair {
        fluid_id: rig.fresh,
        first: row.jar.first.dose(),
        second: row.jar.second.dose(),
      }

      rig.ann.send(Server.takings.take_jar(pair))
    }

    (ann, bo) = (rig.ann.open_tab("/bench?page=3"), rig.bo.open_tab("/bench"))
    last = "X9 + X10 at 1 lb/bbl + 1 lb/bbl in Fresh water"
    ann.click("Take {last}")
    expect ann.is_visible("You have 50 jars. Record or release one to make room.")
    rig.ann.send(Server.takings.release(rig.taking()))
    ann.click("Take {last}")
    expect buttons_on(ann).ends_with("Take Record Release Record")

    for tab in [ann, bo] { tab.click("My jars") }
    expect rows_on(ann).size == 25 and rows_on(ann)[0].starts_with("X0 + X2|")
    expect rig.ann.send(Server.bench_plan.list(Query { filter: "mine:true" })).page.total == 50
    expect rows_on(bo) == []
    bo.click("My jars")
    expect rows_on(bo).size == 25
  })
}
