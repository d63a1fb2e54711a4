// Entering a mix on the page, and reading its answer back.
import test_tabs { BrowserTab, css }
import ./rig { Rig }

pub fn enter(tab: BrowserTab, name: Str, field: Str = "Add an additive") {
  tab.type(field, name)
  tab.press("enter")
}

pub fn enter_mix(tab: BrowserTab, amounts: [(Str, Str)]) {
  tab.type("Base fluid", "Fresh water")
  for (name, amount) in amounts {
    enter(tab, name)
    tab.type("Amount of {name}", amount)
  }
}

// Has Cy save a mix, and returns the tab that then shows it.
pub fn save_mix(rig: Rig, name: Str, amounts: [(Str, Str)]) -> BrowserTab {
  tab = rig.cy.open_tab("/")
  enter_mix(tab, amounts)
  tab.click("Save mix")
  tab.type("Name", name)
  tab.click("Save")
  tab
}

pub fn names_in_mix(tab: BrowserTab) -> List<Text> { tab.texts(css(".lines li > div")) }
pub fn marks_on(tab: BrowserTab) -> List<Text> { tab.texts(css(".pairs .cell strong")) }

// All that a grid's only square says.
pub fn square(tab: BrowserTab) -> List<Text> {
  tab.texts(css(".cell strong, .cell small")).filter(it => not it.is_empty())
}
