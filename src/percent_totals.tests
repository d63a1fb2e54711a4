// A mix whose percentages total over 100 can be checked, but not saved. Nor can such a test.
// earlier_data.tests has those that were saved before these rules.
import calls { Edit }
import test_tabs { css }
import server/scenarios
import ../share/mix { Mix }
import ../share/pairs { Amount, Dose, Pair }
import ./checking
import ./helpers/rig { dose, on_rig }
import ./helpers/screens { enter_mix, marks_on }
import ./mixes { Recipe }

with scenarios, test_tabs

fn refusal(total: Str) -> Text {
  "This mix's percentages total {total}, and can't be over 100."
}

test "a mix is saved or changed only if its percentages total 100 at most, but is always checked" {
  on_rig(rig => {
    (glycol, ester) = (rig.add("Glycol", :percent_by_volume), rig.add("Ester", :percent_by_volume))
    full = Recipe {
      name: "Full",
      plan: Mix { fluid_id: rig.fresh, doses: [dose(glycol, 60), dose(rig.oil, 40)] },
    }

    id = rig.cy.send(Server.mixes.save(full.plan, full.name))
    heavy = Mix { ..full.plan, doses: [dose(glycol, 60), dose(rig.gel, 200)] }
    _ = rig.cy.send(Server.mixes.save(heavy, "Heavy"))

    too_much: List<(List<Dose>, Text)> = [
      ([dose(glycol, 60), dose(rig.oil, 40.001)], "100.001"),
      ([dose(glycol, 40), dose(rig.oil, 40), dose(ester, 40)], "120"),
    ]

    for (doses, total) in too_much {
      mix = Mix { ..full.plan, doses }
      expect rig.cy.send(Server.checking.grid(mix)).portions.size == doses.size
      expect rig.cy.send(Server.mixes.save(mix, "Over")) fails e and e.message == refusal(total)
      expect rig.cy.send(Server.mixes.update(id, Edit.of(full, Recipe {
        ..full,
        plan: mix,
      }))) fails e and e.message == refusal(total)
    }

    expect rig.cy.send(Server.mixes.list()).map(it => it.name) == ["Full", "Heavy"]
    expect rig.cy.send(Server.mixes.one(id)).recipe == full
  })
}

test "the page gives the reason, for a new mix and for a change" {
  on_rig(rig => {
    _ = rig.add("Glycol", :percent_by_volume)
    tab = rig.cy.open_tab("/")
    enter_mix(tab, [("Glycol", "60"), ("Oil", "40.001")])
    expect marks_on(tab) == ["Untested"]
    tab.click("Save mix")
    tab.type("Name", "Pill")
    tab.click("Save")
    expect tab.has_text(css("dialog"), refusal("100.001"))

    tab.click("Cancel")
    tab.type("Amount of Oil", "40")
    tab.click("Save mix")
    tab.type("Name", "Pill")
    tab.click("Save")
    tab.click("Change")
    tab.type("Amount of Oil", "41")
    tab.click("Save changes")
    expect tab.has_text(css("main"), refusal("101"))
  })
}

// ## Tests

fn jar_refusal(total: Str) -> Text {
  "This test's percentages total {total}, and can't be over 100."
}

test "a test is recorded only if its two percentages total 100 at most" {
  on_rig(rig => {
    glycol = rig.add("Glycol", :percent_by_volume)
    full = Pair { fluid_id: rig.fresh, first: dose(glycol, 60), second: dose(rig.oil, 40) }
    expect rig.record(:pass, Pair {
      ..full,
      first: dose(glycol, 80),
      second: dose(rig.oil, 80),
    }) fails e and e.message == jar_refusal("160")

    expect rig.record(:failure, Pair { ..full, second: dose(rig.oil, 40.001) }) fails e
      and e.message == jar_refusal("100.001")

    heavy = Pair { ..full, first: dose(glycol, 100), second: dose(rig.gel, 200) }
    expect rig.record(:pass, full) == 1 and rig.record(:pass, heavy) == 2
  })
}

test "the form gives the reason for refusing an impossible jar, and keeps what was typed" {
  on_rig(rig => {
    _ = rig.add("Glycol", :percent_by_volume)
    tab = rig.ann.open_tab("/tests/new")
    typed = [("First amount", "60"), ("Second amount", "40.001"), ("Notes", "Split.")]
    for (field, text) in [
      ("Base fluid", "Fresh water"), ("First additive", "Glycol"), ("Second additive", "Oil"),
    ] {
      tab.type(field, text)
    }

    for (field, text) in typed { tab.type(field, text) }
    for label in ["No, it failed", "Record test"] { tab.click(label) }
    expect tab.is_visible(jar_refusal("100.001")) and typed.all(it => tab.value(it.0) == it.1)

    tab.type("Second amount", "40")
    tab.click("Record test")
    expect tab.texts(css(".facts dd"))[..4] == ["Failure", "Fresh water", "60 % vol", "40 % vol"]
  })
}
