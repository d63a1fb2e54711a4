// Checking a mix through the page.
import test_tabs { BrowserTab, css }
import server/scenarios { wait }
import ../share/pairs { Pair }
import ./account { sign_in_by_form }
import ./helpers/rig { dose, four_additives, on_rig, record_a_bit_of_everything }
import ./helpers/screens { enter_mix, marks_on }

with scenarios, test_tabs

test "the grid has every pair under its own headings, with its mark and its counts" {
  on_rig(rig => {
    record_a_bit_of_everything(rig)
    tab = rig.cy.open_tab("/")
    enter_mix(tab, four_additives)
    expect tab.texts(css("th[scope=col]")) == ["Gel 20 lb/bbl", "Lime 4 kg/m³", "Oil 3 % vol"]
    expect tab.texts(css("th[scope=row]")) == ["Lime 4 kg/m³", "Oil 3 % vol", "Salt 10 lb/bbl"]
    expect marks_on(tab) == ["Disputed", "Passed", "Untested", "Failed", "Untested", "Untested"]
    expect tab.has_text(css(".cell.disputed"), "1 failure, 2 passes")
    expect tab.texts(css(".cell.passed small")) == ["1 pass", "Stronger mix failed"]
    expect tab.texts(css(".tally li")) == ["1 failed", "1 disputed", "3 untested", "1 passed"]
    expect tab.is_visible("1 pair has failed")
    expect tab.texts(css(".open-pairs li > *")).chunks(2).map(row => row.join(": ")) == [
      "Failed: Gel + Salt",
      "Disputed: Gel + Lime",
      "Untested: Lime + Oil",
      "Untested: Lime + Salt",
      "Untested: Oil + Salt",
    ]

    tab.click("Remove Salt")
    expect tab.is_visible("1 pair is disputed")
    tab.click("Remove Lime")
    expect tab.is_visible("Every pair has passed")
  })
}

test "the top bar leads back to the Check screen" {
  on_rig(rig => {
    tab = rig.cy.open_tab("/mixes")
    tab.click("Check")
    expect tab.texts(css("h1")) == ["Check a mix"]
  })
}

test "the headline counts the pairs that have the worst mark" {
  on_rig(rig => {
    with_gel =
      [rig.lime, rig.oil, rig.salt].map(id => rig.in_fresh(dose(rig.gel, 20), dose(id, 10)))
    for pair in with_gel { _ = rig.record(:pass, pair) }
    with_salt =
      [dose(rig.lime, 4), dose(rig.oil, 3)].map(it => rig.in_fresh(it, dose(rig.salt, 10)))
    for pair in with_salt { _ = rig.record(:failure, pair) }

    tab = rig.cy.open_tab("/")
    enter_mix(tab, four_additives)
    expect tab.is_visible("2 pairs have failed")
    expect tab.texts(css(".tally li")) == ["2 failed", "0 disputed", "1 untested", "3 passed"]

    for pair in with_salt { _ = rig.record(:pass, pair) }
    wait(2s)
    expect tab.is_visible("2 pairs are disputed")
  })
}

test "a pass is lost with a higher amount, another fluid or an additive that has no amount" {
  on_rig(rig => {
    _ = rig.record(:pass, rig.gel_and_lime(20, 4))
    tab = rig.cy.open_tab("/")
    enter_mix(tab, four_additives[..2])
    tab.reload()
    expect marks_on(tab) == ["Passed"] and marks_on(rig.ann.open_tab(tab.address())) == ["Passed"]

    tab.type("Amount of Lime", "4.01")
    expect tab.is_visible("1 pair is untested")
    tab.type("Amount of Lime", "4")
    tab.type("Base fluid", "KCl brine")
    expect tab.is_visible("1 pair is untested")

    enter_mix(tab, [("Salt", "")])
    expect tab.texts(css(".summary")) == ["Enter an amount above 0 for every additive."]
  })
}

test "an open grid shows a failure as soon as someone records it" {
  on_rig(rig => {
    _ = rig.record(:pass, rig.gel_and_lime(20, 4))
    tab = rig.cy.open_tab("/")
    enter_mix(tab, four_additives[..2])
    _ = rig.record(:failure, rig.gel_and_lime(10, 2))
    wait(2s)
    expect marks_on(tab) == ["Disputed"]
  })
}

test "a mix that can't be checked isn't shown the last mix's answer" {
  on_rig(rig => {
    _ = rig.record(:pass, rig.in_fresh(dose(rig.gel, 20), dose(rig.oil, 3)))
    tab = rig.cy.open_tab("/")
    enter_mix(tab, [("Gel", "20"), ("Oil", "3")])
    tab.type("Amount of Oil", "300")
    expect tab.texts(css(".summary")) == ["Oil is a percentage, so it can't be over 100."]

    tab.set_network(:offline)
    tab.type("Amount of Oil", "30")
    wait(each(0s, 1m))
    expect not tab.is_visible("Every pair has passed") and tab.count(css(".summary.waiting")) == 1
    tab.set_network(:ok)
    wait(1m)
    expect tab.is_visible("1 pair is untested")
  })
}

test "an amount can have a decimal comma, unless that could be taken for thousands" {
  on_rig(rig => {
    tab = test_tabs.open_blank_tab()
    tab.set_language("de")
    tab.visit("/")
    sign_in_by_form(tab, "cy", "a-password")
    enter_mix(tab, [("Gel", "20"), ("Lime", "1,5")])
    expect tab.texts(css("th[scope=row]")) == ["Lime 1.5 kg/m³"]

    english = rig.cy.open_tab(tab.address())
    english.type("Amount of Lime", "1,000")
    expect english.count(css(".summary.waiting")) == 1
  })
}

test "a point is a decimal point, even in a language that uses it for thousands" {
  on_rig(_ => {
    tab = test_tabs.open_blank_tab()
    tab.set_language("de")
    tab.visit("/")
    sign_in_by_form(tab, "cy", "a-password")
    enter_mix(tab, [("Gel", "20"), ("Lime", "1.200")])
    expect tab.texts(css("th[scope=row]")) == ["Lime 1.2 kg/m³"]
  })
}

// ## The tests behind a mark

test "a square lists every test of its pair, under the reason why it does or doesn't count" {
  on_rig(rig => {
    record_a_bit_of_everything(rig)
    _ = rig.record(:failure, rig.gel_and_lime(40, 8))
    _ = rig.record(:pass, rig.gel_and_lime(30, 1))
    _ = rig.record(:failure, Pair { ..rig.gel_and_lime(2, 2), fluid_id: rig.brine })
    rig.retire(rig.record(:failure, rig.gel_and_lime(1, 1)))
    tab = rig.cy.open_tab("/")
    enter_mix(tab, four_additives[..2])
    tab.click(css(".cell.disputed"))
    expect tab.texts(css(".reports h3, .reports a")) == [
      "Failures that count against it",
      "20 lb/bbl + 4 kg/m³",
      "Passes that cover it",
      "20 lb/bbl + 5 kg/m³",
      "25 lb/bbl + 4 kg/m³",
      "Not counted: failed in a stronger mix",
      "40 lb/bbl + 8 kg/m³",
      "Not counted: passed with less than you plan",
      "30 lb/bbl + 1 kg/m³",
      "Not counted: in another base fluid",
      "2 lb/bbl + 2 kg/m³",
      "Not counted: retired",
      "1 lb/bbl + 1 kg/m³",
    ]
    expect tab.is_visible("20 lb/bbl + 4 kg/m³ in Fresh water")
    expect tab.is_visible("Test 10 · KCl brine · bo · Feb 20, 2027")
    expect tab.is_visible("Retired by bo: Dirty jar") and not tab.is_visible("Record a test")
  })
}

test "an engineer tests an untested pair from its square, and comes back to the same mix" {
  on_rig(rig => {
    tab = rig.ann.open_tab("/")
    enter_mix(tab, four_additives[..3])
    tab.click(css("tbody tr:first-child .cell"))
    expect tab.is_visible("Nobody has tested these two together.")
    tab.click("Record a test")
    tab.click("Yes, it passed")
    tab.click("Record test")
    expect marks_on(tab) == ["Passed", "Untested", "Untested"]
  })
}

fn attributes(tab: BrowserTab, selector: Str, names: [Str]) -> List<Text> {
  names.map(name => tab.attribute(css("figure {selector}"), name) else "missing")
}

test "the drawing places the planned pair and the tests that stand, and shades each mark's area" {
  on_rig(rig => {
    _ = rig.record(:pass, rig.gel_and_lime(30, 2).swapped())
    _ = rig.record(:failure, rig.gel_and_lime(20, 6))
    _ = rig.record(:pass, rig.gel_and_lime(12, 3))
    _ = rig.record(:pass, Pair { ..rig.gel_and_lime(90, 90), fluid_id: rig.brine })
    rig.retire(rig.record(:failure, rig.gel_and_lime(1, 1)))
    tab = rig.cy.open_tab("/")
    enter_mix(tab, [("Gel", "10"), ("Lime", "5")])
    tab.click(css(".cell"))

    // The plot is 400 by 200, so a pound of gel is 10 across and a kilogram of lime is 25 up.
    expect tab.texts(css("figure text"))
      == ["0", "20", "40", "Gel, lb/bbl →", "4", "8", "↑ Lime, kg/m³"]
    expect attributes(tab, ".planned", ["cx", "cy"]) == ["100", "75"]
    expect attributes(tab, ".pass.disputed", ["cx", "cy"]) == ["300", "150"]
    expect attributes(tab, ".pass:not(.disputed)", ["cx", "cy"]) == ["120", "125"]
    expect attributes(tab, ".failure", ["d"])[0].starts_with("M200 50m")
    expect attributes(tab, "rect.disputed", ["y", "width", "height"]) == ["150", "300", "50"]
    expect attributes(tab, "rect.untested", ["y", "width", "height"]) == ["50", "200", "150"]
    expect attributes(tab, "rect.passed", ["y", "width", "height"]) == ["125", "120", "75"]

    _ = rig.record(:failure, rig.gel_and_lime(15, 7))
    wait(2s)
    expect attributes(tab, "rect.untested", ["y", "width", "height"]) == ["50", "150", "150"]
  })
}
