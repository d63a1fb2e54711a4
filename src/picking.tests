// Choosing an additive by typing its name.
import test_tabs { BrowserTab, css, role }
import server/scenarios
import ../share/pairs { Pair }
import ./planner_screens { enter_mix, marks_on }
import ./rig { dose }
import ./well { on_empty_well }

with scenarios, test_tabs

pub fn enter(tab: BrowserTab, name: Str, field: Str = "Add an additive") {
  tab.type(field, name)
  tab.press("enter")
}

pub fn names_in_mix(tab: BrowserTab) -> List<Text> { tab.texts(css(".lines li > div")) }

test "Lime and Enter adds Lime, and not Hydrated lime, to a new mix or a saved one" {
  on_empty_well(well => {
    _ = well.record(:failure, well.jar(20, 2))
    _ = well.record(:pass, Pair { ..well.jar(20, 2), second: dose(well.add("Hydrated lime"), 2) })
    well.save("Spud", well.jar(20, 1))
    tab = well.cy.open_tab("/")
    if each(true, false) {
      enter_mix(tab, [("Bentonite", "20")])
    } else {
      for label in ["Mixes", "Spud", "Change", "Remove Lime"] { tab.click(label) }
    }

    enter(tab, each("Lime", "lime"))
    expect names_in_mix(tab) == ["Bentonite", "Lime"]
    tab.type("Amount of Lime", "2")
    expect marks_on(tab) == ["Failed"]

    enter(tab, "Lime")
    expect names_in_mix(tab) == ["Bentonite", "Lime"]
    tab.click(role(:option, "Hydrated lime Other"))
    expect names_in_mix(tab) == ["Bentonite", "Lime", "Hydrated lime"]
  })
}

test "a whole name is listed first, and the arrows or part of a name still choose another" {
  on_empty_well(well => {
    _ = (well.add("Gel"), well.add("Attapulgite gel"))
    tab = well.cy.open_tab("/")
    tab.type("Add an additive", "Gel")
    expect tab.texts(css("[role=option]")) == ["Gel Other", "Attapulgite gel Other"]
    tab.press("enter")
    if each(true, false) {
      enter(tab, "Attap")
    } else {
      tab.type("Add an additive", "Gel")
      for key in ["down", "enter"] { tab.press(key) }
    }

    expect names_in_mix(tab) == ["Gel", "Attapulgite gel"]
  })
}

test "Lime and Enter shows Lime's row of the chart, and no other" {
  on_empty_well(well => {
    _ = well.add("Hydrated lime")
    tab = well.cy.open_tab("/chart")
    for _ in 0..2 {
      enter(tab, "Lime", field: "Show only these rows")
      expect tab.texts(css("th[scope=row]")) == ["Lime"]
    }

    tab.click(role(:option, "Hydrated lime"))
    expect tab.texts(css("th[scope=row]")) == ["Hydrated lime", "Lime"]
  })
}
