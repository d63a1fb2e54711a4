import test_tabs { css }
import server/scenarios
import ../share/pairs { Pair }
import ./helpers/rig { Rig, dose, entry, on_rig }

with scenarios, test_tabs

fn numbers_at(rig: Rig, address: Str) -> List<Text> {
  rig.cy.open_tab(address).texts(css("tbody td:last-child"))
}

test "the Tests screen lists the newest test first, and can be searched, filtered and sorted" {
  on_rig(rig => {
    expect rig.cy.open_tab("/tests").is_visible("No tests have been recorded yet.")
    _ = rig.record(:failure, rig.gel_and_lime(20, 4))
    in_brine = Pair { fluid_id: rig.brine, first: dose(rig.oil, 2.5), second: dose(rig.gel, 10) }

    _ = rig.lead.send(Server.bench.record(entry(:pass, in_brine, "2026-12-31")))
    rig.retire(rig.record(:failure, rig.gel_and_lime(5, 1)))

    tab = rig.cy.open_tab("/tests")
    expect tab.texts(css("tbody td")).chunks(7).map(row => row.join("|")) == [
      "Gel + Lime|Retired failure|5 lb/bbl + 1 kg/m³|Fresh water|Feb 20, 2027|bo|3",
      "Oil + Gel|Pass|2.5 % vol + 10 lb/bbl|KCl brine|Dec 31, 2026|Lead engineer|2",
      "Gel + Lime|Failure|20 lb/bbl + 4 kg/m³|Fresh water|Feb 20, 2027|bo|1",
    ]
    expect not tab.is_visible("Record a test")

    expect numbers_at(rig, "/tests?search=LIME+gel") == ["3", "1"]
    expect numbers_at(rig, "/tests?filter=result:failure") == ["1"]
    expect numbers_at(rig, "/tests?filter=result:retired,result:pass") == ["3", "2"]
    expect numbers_at(rig, "/tests?filter=fluid:{rig.brine}") == ["2"]
    expect numbers_at(rig, "/tests?sort=tested_on") == ["2", "1", "3"]
    expect numbers_at(rig, "/tests?sort=author") == ["1", "3", "2"]
  })
}

test "the second page starts where the first one ends" {
  on_rig(rig => {
    for _ in 0..27 { _ = rig.record(:pass, rig.gel_and_lime(20, 4)) }
    expect numbers_at(rig, "/tests").last() == "3"
    expect numbers_at(rig, "/tests?page=2") == ["2", "1"]
  })
}
