// Saving, changing and deleting mixes through the page.
import test_tabs { css }
import server/scenarios { wait }
import ./helpers/rig { dose, four_additives, on_rig, record_a_bit_of_everything }
import ./helpers/screens { marks_on, save_mix }

with scenarios, test_tabs

test "the list shows how each mix stands, and follows new tests" {
  on_rig(rig => {
    list = rig.ann.open_tab("/mixes")
    expect list.is_visible("Nobody has saved a mix yet.")
    expect rig.cy.open_tab("/").is_disabled("Save mix")
    record_a_bit_of_everything(rig)
    spud = save_mix(rig, "Spud mud", four_additives)
    expect marks_on(spud) == ["Disputed", "Passed", "Untested", "Failed", "Untested", "Untested"]

    wait(1m)
    _ = save_mix(rig, "Sweep", [("Oil", "2"), ("Gel", "15")])
    wait(2s)
    expect list.texts(css("tbody a, tbody small, tbody .badge")).chunks(4).map(row => row.join("|"))
      == [
        "Sweep|Oil, Gel|Passed|1 passed",
        "Spud mud|Gel, Lime, Oil, Salt|Failed|1 failed, 1 disputed, 3 untested, 1 passed",
      ]
    expect list.texts(css("tbody td"))[3..6] == ["Fresh water", "cy", "Mar 1, 2027"]
    expect list.attribute(css(".tally-bar .untested"), "style")?.contains("3") == true

    _ = rig.record(:failure, rig.in_fresh(dose(rig.gel, 15), dose(rig.oil, 1)))
    wait(2s)
    expect list.texts(css("tbody .badge")) == ["Disputed", "Failed"]
  })
}

test "its owner changes a mix, and anyone else can only try a copy" {
  on_rig(rig => {
    _ = rig.record(:pass, rig.gel_and_lime(20, 3))
    tab = save_mix(rig, "Spud mud", four_additives[..2])
    tab.click("Change")
    tab.type("Amount of Lime", "3")
    tab.type("Mix name", "Top hole")
    tab.click("Save changes")

    ann = rig.ann.open_tab(tab.address())
    expect ann.texts(css("h1")) == ["Top hole"] and marks_on(ann) == ["Passed"]
    expect not ann.is_visible("Change") and not ann.is_visible("Delete")
    ann.click("Try a copy")
    expect ann.value("Amount of Lime") == "3"
  })
}

test "a change from a screen that's behind is refused, and can be saved as a new mix" {
  on_rig(rig => {
    laptop = save_mix(rig, "Spud mud", four_additives[..2])
    phone = rig.cy.open_tab(laptop.address(), browser: "phone")
    for tab in [laptop, phone] { tab.click("Change") }
    laptop.type("Amount of Lime", "3")
    laptop.click("Save changes")
    wait(2s)
    phone.type("Amount of Gel", "25")
    phone.click("Save changes")
    expect phone.has_text(css("body"), "You've changed this mix on another screen.")

    phone.click("Save as new")
    phone.type("Name", "Thicker")
    phone.click("Save")
    wait(2s)
    expect phone.texts(css(".pairs th")) == ["Gel 25 lb/bbl", "Lime 4 kg/m³"]
    expect laptop.texts(css(".pairs th")) == ["Gel 20 lb/bbl", "Lime 3 kg/m³"]
  })
}

test "a screen that's behind is still refused after it's reloaded" {
  on_rig(rig => {
    laptop = save_mix(rig, "Spud mud", four_additives[..2])
    phone = rig.cy.open_tab(laptop.address(), browser: "phone")
    for tab in [laptop, phone] { tab.click("Change") }
    laptop.type("Amount of Lime", "3")
    laptop.click("Save changes")
    phone.type("Amount of Gel", "25")
    phone.reload()
    phone.click("Save changes")
    wait(2s)
    expect laptop.texts(css(".pairs th")) == ["Gel 20 lb/bbl", "Lime 3 kg/m³"]
    expect phone.has_text(css("body"), "You've changed this mix on another screen.")
  })
}

test "a lead deletes a mix, and whoever has it open is told" {
  on_rig(rig => {
    cy = save_mix(rig, "Spud mud", four_additives[..2])
    lead = rig.lead.open_tab(cy.address())
    lead.click("Delete")
    lead.click("Delete mix")
    wait(2s)
    expect lead.is_visible("Nobody has saved a mix yet.")
    expect cy.is_visible("That mix has been deleted.")
  })
}
