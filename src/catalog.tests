import tasks
import test_tabs { css }
import server/scenarios { anonymous }
import ../share/mix { Mix }
import ./account { joined, signed_in }
import ./bench
import ./helpers/rig { dose, entry, on_rig }
import ./main { play }
import ./mixes
import ./people { invited }

with scenarios

test "the catalog starts empty, and a visitor can't read it" with test_tabs {
  play(() => {
    expect joined("ann").open_tab("/catalog").is_visible("There are no additives yet.")
    expect anonymous().send(Server.catalog.list()) fails e and e.kind is :signed_out
  })
}

test "a name can't be used twice, however it's typed" {
  play(() => {
    lead = signed_in("lead")
    _ = lead.send(Server.catalog.add_additive("Lime", :alkalinity, :pounds_per_barrel))
    expect lead.send(Server.catalog.add_additive(" LIME ", :other, :percent_by_volume)) fails e
      and e.message == "Lime is already in the catalog."

    _ = lead.send(Server.catalog.add_fluid("Seawater"))
    brine = lead.send(Server.catalog.add_fluid("brine"))
    expect lead.send(Server.catalog.rename_fluid(brine, Edit.of("brine", "seawater"))) fails e
      and e.message == "Seawater is already in the catalog."
    _ = lead.send(Server.catalog.rename_fluid(brine, Edit.of("brine", "Brine")))
    expect lead.send(Server.catalog.list()).fluids.map(it => Text(it.name)) == ["Brine", "Seawater"]
  })
}

test "a name that has a second space in it is still the same name" {
  on_rig(rig => {
    expect rig.ann.send(Server.catalog.add_fluid("Fresh  water")) fails e
      and e.message == "Fresh water is already in the catalog."
  })
}

test "the crew can't add to the catalog, and an engineer can't correct it" {
  play(() => {
    (cy, (ann, _)) = (joined("cy"), invited("ann", :engineer))
    add_lime = Server.catalog.add_additive("Lime", :alkalinity, :pounds_per_barrel)
    add_brine = Server.catalog.add_fluid("Brine")
    expect cy.send(add_lime) fails e and e.kind is :forbidden
    expect cy.send(add_brine) fails e and e.kind is :forbidden

    (lime, brine) = (ann.send(add_lime), ann.send(add_brine))
    stock = ann.send(Server.catalog.list())
    expect ann.send(Server.catalog.remove_additive(Seen.of(stock.additives[0]))) fails e
      and e.kind is :forbidden
    expect ann.send(Server.catalog.remove_fluid(Seen.of(stock.fluids[0]))) fails e
      and e.kind is :forbidden

    change =
      Edit.of(Label { name: "Lime", purpose: :alkalinity }, Label { name: "Old", purpose: :other })
    expect ann.send(Server.catalog.relabel_additive(lime, change)) fails e and e.kind is :forbidden
    expect ann.send(Server.catalog.rename_fluid(brine, Edit.of("Brine", "Old"))) fails e
      and e.kind is :forbidden
  })
}

test "an additive can't be renamed to another's name" {
  on_rig(rig => {
    was = Label { name: "Gel", purpose: :viscosifier }
    renaming =
      Server.catalog.relabel_additive(rig.gel, Edit.of(was, Label { ..was, name: "lime " }))
    expect rig.lead.send(renaming) fails e and e.message == "Lime is already in the catalog."
    expect rig.lead.send(Server.catalog.add_fluid("FRESH WATER")) fails e
      and e.message == "Fresh water is already in the catalog."
  })
}

test "a lead corrects what an additive is used for, and it keeps its name and unit" {
  on_rig(rig => {
    was = Label { name: "Oil", purpose: :lubricant }
    _ = rig.lead.send(Server.catalog.relabel_additive(rig.oil, Edit.of(was, Label {
      ..was,
      purpose: :thinner,
    })))

    expect rig.cy.send(Server.catalog.list()).additive(rig.oil)
      == Additive { id: rig.oil, name: "Oil", purpose: :thinner, unit: :percent_by_volume }
  })
}

test "of two engineers who add the same name at once, one is told that it's there" {
  on_rig(rig => {
    (people, names) = ([rig.ann, rig.lead], [Name("Sea water"), Name("sea  water")])
    replies = tasks.map_index(2, i => people[i].post_call(Server.catalog.add_fluid(names[i])))
    expect replies.count(it => it.status() == 200) == 1
    expect replies.count(it => it.contains("is already in the catalog.")) == 1
  })
}

test "a removal that races a test or a mix never leaves it without its additive" {
  on_rig(rig => {
    lime = rig.lead.send(Server.catalog.list()).additive(rig.lime) else panic("it was added")
    pair = rig.gel_and_lime(20, 4)
    mix = Mix { fluid_id: rig.fresh, doses: [pair.first, pair.second] }
    (is_mix, remover) = (each(false, true), each(0, 1))
    replies = tasks.map_index(2, i => {
      if i == remover {
        return rig.lead.post_call(Server.catalog.remove_additive(Seen.of(lime)))
      }

      if is_mix { return rig.ann.post_call(Server.mixes.save(mix, "Spud mud")) }

      rig.ann.post_call(Server.bench.record(entry(:failure, pair)))
    })

    is_kept = rig.cy.send(Server.catalog.list()).additive(rig.lime) is not none
    expect replies[remover].contains("Lime has to stay") == is_kept
    expect replies[1 - remover].contains("no longer in the catalog") != is_kept
  })
}

// ## Through the page

test "an engineer adds to the catalog, and the crew can only read it" with test_tabs {
  play(() => {
    tab = invited("ann", :engineer).0.open_tab("/catalog")
    for (name, purpose, unit) in [
      ("Xanthan", "Viscosifier", "kg/m³"), ("glycol", "Lubricant", "% vol"),
    ] {
      tab.click("Add additive")
      tab.type("Name", name)
      tab.type("Used for", purpose)
      tab.type("Unit", unit)
      tab.click("Add")
    }

    tab.type("New base fluid", "Seawater")
    tab.click("Add base fluid")
    expect not tab.is_visible("Correct Xanthan") and not tab.is_visible("Correct Seawater")

    crew = joined("cy").open_tab("/catalog")
    expect crew.texts(css("tbody td"))
      == ["glycol", "Lubricant", "% vol", "", "Xanthan", "Viscosifier", "kg/m³", ""]
    expect crew.texts(css(".fluids li")) == ["Seawater"]
    expect not crew.is_visible("Add additive") and not crew.is_visible("Add base fluid")
  })
}

test "a lead corrects a name, and can't unknowingly undo another's correction" with test_tabs {
  play(() => {
    lead = signed_in("lead")
    _ = lead.send(Server.catalog.add_additive("Zanthan", :other, :pounds_per_barrel))
    _ = lead.send(Server.catalog.add_fluid("Sea"))
    (day, night) = (lead.open_tab("/catalog"), invited("bo", :lead).0.open_tab("/catalog"))
    night.click("Correct Zanthan")
    night.type("Name", "XC polymer")
    day.click("Correct Zanthan")
    day.type("Name", "Xanthan")
    day.click("Save")
    night.click("Save")
    expect night.has_text(css("body"), "This changed to “Xanthan” while you were editing")
    expect lead.send(Server.catalog.list()).additives[0].name == "Xanthan"

    day.click("Correct Sea")
    day.type("Name", "Seawater")
    day.click("Save")
    expect day.texts(css(".fluids li")) == ["Seawater"]
  })
}

test "a lead can remove only what no test or saved mix uses" with test_tabs {
  on_rig(rig => {
    _ = rig.record(:failure, rig.gel_and_lime(20, 4))
    mix = Mix { fluid_id: rig.fresh, doses: [dose(rig.gel, 20), dose(rig.oil, 3)] }
    _ = rig.cy.send(Server.mixes.save(mix, "Sweep"))

    tab = rig.lead.open_tab("/catalog")
    for (name, is_used) in [
      ("Lime", true), ("Oil", true), ("Salt", false), ("Fresh water", true), ("KCl brine", false),
    ] {
      tab.click("Remove {name}")
      tab.click("Remove")
      expect tab.has_text(css("body"), "{name} has to stay, since a test or a saved mix") == is_used
      expect tab.is_visible(name) == is_used
    }
  })
}
