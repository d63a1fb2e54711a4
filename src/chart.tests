import test_tabs { BrowserTab, css }
import server/scenarios
import ../share/pairs { Pair }
import ./account { joined }
import ./helpers/rig { dose, on_rig, record_a_bit_of_everything }
import ./main { play }

with scenarios, test_tabs

// Each pair has two squares.
fn square_counts(tab: BrowserTab) -> List<Int> {
  ["failed", "disputed", "untested", "passed"].map(mark => tab.count(css("button.square.{mark}")))
}

test "the chart counts the tests that stand for each pair, in one base fluid at a time" {
  on_rig(rig => {
    record_a_bit_of_everything(rig)
    faulty = rig.record(:pass, rig.in_fresh(dose(rig.oil, 1), dose(rig.salt, 1)))
    rig.retire(faulty)

    tab = rig.cy.open_tab("/chart")
    _ = rig.record(:failure, Pair { ..rig.gel_and_lime(2, 2), fluid_id: rig.brine })
    scenarios.wait(2s)
    for label in [
      "Gel + Lime: 1 failure, 2 passes",
      "Lime + Gel: 1 failure, 2 passes",
      "Gel + Salt: 1 failure",
      "Lime + Salt: 1 pass",
      "Oil + Salt: no tests",
    ] {
      expect tab.is_visible(label)
    }

    expect square_counts(tab) == [2, 4, 4, 2] and tab.is_visible("No tests yet for 2 of 6 pairs.")

    tab.click("KCl brine")
    expect square_counts(tab) == [2, 0, 10, 0] and tab.is_visible("No tests yet for 5 of 6 pairs.")
    tab.type("Show only these rows", "lim")
    tab.click(test_tabs.role(:option, "Lime"))
    expect tab.texts(css("th[scope=row]")) == ["Lime"] and square_counts(tab) == [1, 0, 2, 0]
  })
}

test "a square lists its tests, and leads on to a check of that pair" {
  on_rig(rig => {
    _ = rig.record(:failure, Pair { ..rig.gel_and_lime(2, 3), fluid_id: rig.brine })
    _ = rig.record(:pass, rig.gel_and_lime(20, 4))
    tab = rig.cy.open_tab("/chart")
    tab.click("Lime + Gel: 1 pass")
    expect tab.texts(css(".reports h3, .reports a")) == [
      "In Fresh water",
      "4 kg/m³ + 20 lb/bbl",
      "Retired, or in another base fluid",
      "3 kg/m³ + 2 lb/bbl",
    ]

    tab.click("Check your amounts")
    tab.type("Amount of Gel", "20")
    tab.type("Amount of Lime", "4")
    expect tab.is_visible("Every pair has passed")
  })
}

test "there's no chart until there's a catalog" {
  play(() => {
    tab = joined("cy").open_tab("/chart")
    expect tab.is_visible("The chart appears once the catalog has a base fluid and two additives.")
  })
}
