// A pass that a failure disputes clears nothing, on any screen.
import test_tabs { BrowserTab, css }
import server/scenarios
import ../share/marks { Outcome }
import ../share/pairs { Pair }
import ./helpers/rig { Rig, on_rig }
import ./helpers/screens { enter_mix, save_mix, square }

with scenarios, test_tabs

fn checking(rig: Rig, gel: Str, lime: Str) -> BrowserTab {
  tab = rig.cy.open_tab("/")
  enter_mix(tab, [("Gel", gel), ("Lime", lime)])
  tab
}

fn listed_marks(rig: Rig) -> List<Text> { rig.cy.open_tab("/mixes").texts(css("tbody .badge")) }

fn untested_amounts(rig: Rig) -> List<Text> {
  rig.cy.open_tab("/untested").texts(css("tbody td:nth-child(2)"))
}

fn green_shapes(tab: BrowserTab) -> Int {
  tab.count(css("figure rect.passed, figure .pass:not(.disputed)"))
}

const flag = "Stronger mix failed"

test "a jar that has both failed and passed clears no weaker mix, until one passes by itself" {
  on_rig(rig => {
    _ = save_mix(rig, "Spud", [("Gel", "19"), ("Lime", "4")])
    for outcome in each([Outcome.failure, :pass], [Outcome.pass, :failure]) {
      _ = rig.record(outcome, rig.gel_and_lime(20, 4))
    }

    expect square(checking(rig, "20", "4")) == ["Disputed", "1 failure, 1 pass"]
    for (gel, lime) in [("19.999", "4"), ("19", "4"), ("10", "2")] {
      expect square(checking(rig, gel, lime)) == ["Untested", flag]
    }

    expect listed_marks(rig) == ["Untested"]
    expect untested_amounts(rig) == ["4 kg/m³ + 19 lb/bbl"]

    _ = rig.record(:pass, rig.gel_and_lime(19, 4))
    expect square(checking(rig, "19", "4")) == ["Passed", "1 pass", flag]
    expect square(checking(rig, "10", "2")) == ["Passed", "1 pass", flag]
    expect square(checking(rig, "19.5", "4")) == ["Untested", flag]
    expect listed_marks(rig) == ["Passed"] and untested_amounts(rig).is_empty()
  })
}

test "a square's drawer says why a disputed pass isn't counted, and draws nothing green for it" {
  on_rig(rig => {
    for outcome in each([Outcome.failure, :pass], [Outcome.pass, :failure]) {
      _ = rig.record(outcome, rig.gel_and_lime(20, 4))
    }

    for (gel, lime) in [("19.999", "4"), ("19", "4"), ("10", "2")] {
      tab = checking(rig, gel, lime)
      tab.click(css(".cell"))
      expect tab.texts(css(".reports h3, .reports .badge")) == [
        "Not counted: passed, but disputed by a failure",
        "Pass",
        "Not counted: failed in a stronger mix",
        "Failure",
      ]
      expect green_shapes(tab) == 0 and tab.count(css("figure .pass.disputed")) == 1
    }

    // The whole chart has no amounts, so it counts every test. Its drawer has the same drawing.
    chart = rig.cy.open_tab("/chart")
    chart.click("Gel + Lime: 1 failure, 1 pass")
    expect green_shapes(chart) == 0 and chart.count(css("figure .pass.disputed")) == 1

    // A pass that's weaker than the failure, however slightly, gets a green dot and a green area.
    _ = rig.record(:pass, rig.gel_and_lime(19.999, 4))
    scenarios.wait(2s)
    expect green_shapes(chart) == 2
  })
}

test "a pass above a failure clears nothing, until the failure is retired" {
  on_rig(rig => {
    _ = rig.record(:pass, rig.gel_and_lime(25, 5))
    failure = rig.record(:failure, rig.gel_and_lime(20, 4))
    expect square(checking(rig, "19", "4")) == ["Untested", flag]
    expect square(checking(rig, "22", "4")) == ["Disputed", "1 failure, 1 pass"]
    expect square(checking(rig, "26", "5")) == ["Failed", "1 failure"]

    rig.retire(failure)
    expect square(checking(rig, "19", "4")) == ["Passed", "1 pass"]
    expect square(checking(rig, "22", "4")) == ["Passed", "1 pass"]
    expect square(checking(rig, "26", "5")) == ["Untested"]
  })
}

test "a pass is disputed by a failure that had more of one additive and less of the other" {
  on_rig(rig => {
    _ = rig.record(:pass, rig.gel_and_lime(20, 4))
    _ = rig.record(:failure, rig.gel_and_lime(30, 1))
    expect square(checking(rig, "20", "4")) == ["Disputed", "1 failure, 1 pass"]
    expect square(checking(rig, "15", "1")) == ["Untested", flag]
  })
}

test "a pass isn't disputed by a stronger mix's failure, or by one in another base fluid" {
  on_rig(rig => {
    _ = rig.record(:pass, rig.gel_and_lime(20, 4))
    (failed, expected): (Pair, List<Text>) = if each(true, false) {
      (rig.gel_and_lime(30, 4), ["Passed", "1 pass", flag])
    } else {
      (Pair { ..rig.gel_and_lime(20, 4), fluid_id: rig.brine }, ["Passed", "1 pass"])
    }

    _ = rig.record(:failure, failed)
    expect square(checking(rig, "20", "4")) == expected
      and square(checking(rig, "15", "1")) == expected
  })
}

test "the legend says that a disputed pass clears nothing" {
  on_rig(rig => {
    [_, disputed, untested, passed] = rig.cy.open_tab("/").texts(css(".legend dd")) else {
      panic("there are four marks")
    }

    expect disputed.contains("a disputed pass clears no weaker mix")
    expect untested.contains("or only a disputed pass does")
    expect passed.contains("no failure counts against your mix or that test")
  })
}
