// Recording and retiring tests through the page.
import test_tabs { BrowserTab, css }
import server/scenarios { wait }
import ./bench
import ./helpers/rig { on_rig }

with scenarios, test_tabs

fn fill_in(tab: BrowserTab) {
  tab.type("Base fluid", "KCl brine")
  tab.type("First additive", "Oil")
  tab.type("First amount", "2.5")
  tab.type("Second additive", "Gel")
  tab.type("Second amount", "20")
}

test "an engineer records a test once, whatever the network does, and reads it back" {
  on_rig(rig => {
    tab = rig.ann.open_tab("/tests/new")
    fill_in(tab)
    expect tab.texts(css(".unit")) == ["% vol", "lb/bbl"]
    tab.click("No, it failed")
    tab.type("Notes", "Foamed over.")
    tab.set_network(each(:ok, :lost_reply(1)))
    tab.click("Record test")
    wait(45s)
    expect tab.address() == "/tests/1" and tab.is_visible("Foamed over.")
    expect tab.texts(css(".facts dt")) == ["Result", "Base fluid", "Oil", "Gel", "Tested on"]
    expect tab.texts(css(".facts dd"))
      == ["Failure", "KCl brine", "2.5 % vol", "20 lb/bbl", "Mar 1, 2027"]
    expect rig.ann.send(Server.bench.one(2)) fails _
  })
}

test "each mistake on the form is explained, and no outcome is assumed" {
  on_rig(rig => {
    tab = rig.ann.open_tab("/tests/new")
    fill_in(tab)
    tab.click("Record test")
    expect tab.count(css(".field-error")) == 1
    tab.click("Yes, it passed")

    mistakes = [
      ("First amount", "0", "This must be from 0.001 to 10000, with at most three decimals."),
      ("First additive", "Gel", "Choose two different additives."),
      ("Tested on", "2027-03-05", "A test can't be dated in the future."),
      ("Tested on", "0027-01-05", "Enter the year in full."),
      ("Tested on", "0999-12-31", "Enter the year in full."),
    ]

    for (field, typed, message) in mistakes {
      fill_in(tab)
      tab.type(field, typed)
      tab.click("Record test")
      expect tab.is_visible(message)
    }

    expect rig.ann.send(Server.bench.one(1)) fails _
    expect not rig.cy.open_tab("/tests/new").is_visible("Record test")
  })
}

test "a lead retires a test with a reason, which everyone then sees" {
  on_rig(rig => {
    _ = rig.record(:failure, rig.gel_and_lime(20, 4))
    (lead, ann) = (rig.lead.open_tab("/tests/1"), rig.ann.open_tab("/tests/1"))
    expect ann.is_visible("Feb 20, 2027") and not ann.is_visible("Retire")
    lead.click("Retire")
    lead.type("What was wrong with it?", " ")
    lead.click("Retire test")
    expect lead.is_visible("Say what was wrong, in up to 500 characters.")

    lead.type("What was wrong with it?", "Cement in the jar.")
    lead.click("Retire test")
    wait(2s)
    expect ann.is_visible("Retired by Lead engineer on Mar 1, 2027, so it counts for nothing.")
    expect ann.is_visible("Cement in the jar.") and ann.is_visible("Retired failure")
    expect not lead.is_visible("Retire")
  })
}

test "a repeat starts from the first test's pair and amounts" {
  on_rig(rig => {
    _ = rig.record(:failure, rig.gel_and_lime(20, 0.125))
    tab = rig.ann.open_tab("/tests/1")
    tab.click("Record a repeat")
    expect tab.value("First amount") == "20"
    tab.click("Yes, it passed")
    tab.click("Record test")
    expect tab.texts(css(".facts dd"))
      == ["Pass", "Fresh water", "20 lb/bbl", "0.125 kg/m³", "Mar 1, 2027"]
  })
}

test "the form starts afresh for the next test" {
  on_rig(rig => {
    tab = rig.ann.open_tab("/tests/new")
    fill_in(tab)
    tab.click("Yes, it passed")
    tab.click("Record test")
    tab.click("Tests")
    tab.click("Record a test")
    expect tab.value("First amount") == "" and not tab.is_checked("Yes, it passed")
  })
}
