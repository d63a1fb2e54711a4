// Checking a mix through the page.
import test_tabs { BrowserTab, css }
import server/scenarios { wait }
import ./rig { Rig, dose, on_rig }

with scenarios, test_tabs

pub fn enter_mix(tab: BrowserTab, amounts: [(Str, Str)]) {
  tab.type("Base fluid", "Fresh water")
  for (name, amount) in amounts {
    tab.type("Add an additive", name)
    tab.press("enter")
    tab.type("Amount of {name}", amount)
  }
}

pub fn marks_on(tab: BrowserTab) -> List<Text> { tab.texts(css(".pairs .cell strong")) }

// For 20 of gel, 4 of lime, 3 of oil and 10 of salt, these give each mark at least once.
pub fn record_a_bit_of_everything(rig: Rig) {
  _ = rig.record(:failure, rig.gel_and_lime(20, 4))
  _ = rig.record(:pass, rig.gel_and_lime(25, 4))
  _ = rig.record(:pass, rig.gel_and_lime(20, 5).swapped())
  _ = rig.record(:pass, rig.in_fresh(dose(rig.gel, 20), dose(rig.oil, 3)))
  _ = rig.record(:failure, rig.in_fresh(dose(rig.gel, 20), dose(rig.oil, 8)))
  _ = rig.record(:failure, rig.in_fresh(dose(rig.salt, 5), dose(rig.gel, 10)))
  _ = rig.record(:pass, rig.in_fresh(dose(rig.salt, 9), dose(rig.lime, 4)))
}

pub const four_additives = [("Gel", "20"), ("Lime", "4"), ("Oil", "3"), ("Salt", "10")]

test "the grid has every pair under its own headings, with its mark and its counts" {
  on_rig(rig => {
    record_a_bit_of_everything(rig)
    tab = rig.cy.open_tab("/")
    enter_mix(tab, four_additives)
    expect tab.texts(css("th[scope=col]")) == ["Gel 20 lb/bbl", "Lime 4 kg/m³", "Oil 3 % vol"]
    expect tab.texts(css("th[scope=row]")) == ["Lime 4 kg/m³", "Oil 3 % vol", "Salt 10 lb/bbl"]
    expect marks_on(tab) == ["Disputed", "Passed", "Untested", "Failed", "Untested", "Untested"]
    expect tab.has_text(css(".cell.disputed"), "1 failure, 2 passes")
    expect tab.texts(css(".cell.passed small")) == ["1 pass", "Failed at more"]
    expect tab.texts(css(".tally li")) == ["1 failed", "1 disputed", "3 untested", "1 passed"]
    expect tab.is_visible("1 pair has failed")

    tab.click("Remove Salt")
    expect tab.is_visible("1 pair is disputed")
    tab.click("Remove Lime")
    expect tab.is_visible("Every pair has passed")
  })
}

test "a pass is lost with a higher amount, another fluid or an additive that has no amount" {
  on_rig(rig => {
    _ = rig.record(:pass, rig.gel_and_lime(20, 4))
    tab = rig.cy.open_tab("/")
    enter_mix(tab, four_additives[..2])
    tab.reload()
    expect marks_on(tab) == ["Passed"] and marks_on(rig.ann.open_tab(tab.address())) == ["Passed"]

    tab.type("Amount of Lime", "4.01")
    expect tab.is_visible("1 pair is untested")
    tab.type("Amount of Lime", "4")
    tab.type("Base fluid", "KCl brine")
    expect tab.is_visible("1 pair is untested")

    enter_mix(tab, [("Salt", "")])
    expect tab.texts(css(".summary")) == ["Enter an amount above 0 for every additive."]
  })
}

test "an open grid shows a failure as soon as someone records it" {
  on_rig(rig => {
    _ = rig.record(:pass, rig.gel_and_lime(20, 4))
    tab = rig.cy.open_tab("/")
    enter_mix(tab, four_additives[..2])
    _ = rig.record(:failure, rig.gel_and_lime(10, 2))
    wait(2s)
    expect marks_on(tab) == ["Disputed"]
  })
}

test "a mix that can't be checked isn't shown the last mix's answer" {
  on_rig(rig => {
    _ = rig.record(:pass, rig.in_fresh(dose(rig.gel, 20), dose(rig.oil, 3)))
    tab = rig.cy.open_tab("/")
    enter_mix(tab, [("Gel", "20"), ("Oil", "3")])
    tab.type("Amount of Oil", "300")
    expect tab.texts(css(".summary")) == ["Oil is a percentage, so it can't be over 100."]

    tab.set_network(:offline)
    tab.type("Amount of Oil", "30")
    wait(each(0s, 1m))
    expect not tab.is_visible("Every pair has passed") and tab.count(css(".summary.waiting")) == 1
    tab.set_network(:ok)
    wait(1m)
    expect tab.is_visible("1 pair is untested")
  })
}
