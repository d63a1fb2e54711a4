// Choosing an additive by typing its name.
import test_tabs { css, role }
import server/scenarios
import ../share/materials { Name }
import ../share/pairs { Pair }
import ./helpers/rig { dose, on_rig }
import ./helpers/screens { enter, enter_mix, marks_on, names_in_mix }

with scenarios, test_tabs

test "Lime and Enter adds Lime, and not Hydrated lime, to a new mix or a saved one" {
  on_rig(rig => {
    _ = rig.record(:failure, rig.gel_and_lime(20, 2))
    _ = rig.record(:pass, Pair {
      ..rig.gel_and_lime(20, 2),
      second: dose(rig.add("Hydrated lime"), 2),
    })

    rig.save("Spud", rig.gel_and_lime(20, 1))
    tab = rig.cy.open_tab("/")
    if each(true, false) {
      enter_mix(tab, [("Gel", "20")])
    } else {
      for label in ["Mixes", "Spud", "Change", "Remove Lime"] { tab.click(label) }
    }

    enter(tab, each("Lime", "lime"))
    expect names_in_mix(tab) == ["Gel", "Lime"]
    tab.type("Amount of Lime", "2")
    expect marks_on(tab) == ["Failed"]

    enter(tab, "Lime")
    expect names_in_mix(tab) == ["Gel", "Lime"]
    tab.click("Add an additive")  // Enter has closed the list.
    tab.click(role(:option, "Hydrated lime Other"))
    expect names_in_mix(tab) == ["Gel", "Lime", "Hydrated lime"]
  })
}

test "a whole name is listed first, and the arrows or part of a name still choose another" {
  on_rig(rig => {
    _ = rig.add("Attapulgite gel")
    tab = rig.cy.open_tab("/")
    tab.type("Add an additive", "Gel")
    expect tab.texts(css("[role=option]")) == ["Gel Viscosifier", "Attapulgite gel Other"]
    tab.press("enter")
    if each(true, false) {
      enter(tab, "Attap")
    } else {
      tab.type("Add an additive", "Gel")
      for key in ["down", "enter"] { tab.press(key) }
    }

    expect names_in_mix(tab) == ["Gel", "Attapulgite gel"]
  })
}

test "a name that's typed with a curly apostrophe adds the additive that has a straight one" {
  on_rig(rig => {
    _ = rig.add("Driller's salt")
    tab = rig.cy.open_tab("/")
    enter(tab, "Driller’s salt")
    expect names_in_mix(tab) == ["Driller's salt"]
  })
}

test "Lime and Enter shows Lime's row of the chart, and no other" {
  on_rig(rig => {
    _ = rig.add("Hydrated lime")
    tab = rig.cy.open_tab("/chart")
    for _ in 0..2 {
      enter(tab, "Lime", field: "Show only these rows")
      expect tab.texts(css("th[scope=row]")) == ["Lime"]
    }

    tab.type("Show only these rows", "Lime")
    tab.click(role(:option, "Hydrated lime"))
    expect tab.texts(css("th[scope=row]")) == ["Hydrated lime", "Lime"]
  })
}

// ## Any catalog

// These are parts of each other, or of the purpose that's listed beside a name.
const words = ["Lime", "Slime", "Gel", "Gél", "Other", "CaCl₂"]

type Pick = Int where 0 <= it <= 5
data Words { first: Pick, second: Pick? }
type Typing = as_saved | capitals | spaced | plain_digits
type Names = List<Words> where 1 <= it.size <= 6
type Entries = List<(Pick, Typing)> where it.size <= 6

fn Words.name(self) -> Name {
  text = if @second is some(last) { "{words[@first]} {words[last]}" } else { words[@first] }
  Name.of(text) else panic("it's short enough")
}

fn typed_as(name: Str, typing: Typing) -> Text {
  match typing {
    :as_saved => name
    :capitals => name.upper_ascii()
    :spaced => " {name.replace(" ", "  ")} "
    :plain_digits => name.replace("₂", "2")
  }
}

test "whole names and Enter choose just the additives that were named, in every field that can" (
  drawn: Names,
  entries: Entries,
) {
  set_time_limit(2m)
  on_rig(rig => {
    var names: List<Name> = ["Lime"]
    for name in drawn.map(it => it.name()) {
      if names.has(name) { continue }
      if name != "Gel" { _ = rig.add(name) }  // The rig has that already.
      names.push(name)
    }

    for (address, field, chosen) in [
      ("/", "Add an additive", ".lines li > div"),
      ("/chart", "Show only these rows", "th[scope=row]"),
    ] {
      tab = rig.cy.open_tab(address)
      var named = Set<Text>()
      for (pick, typing) in entries {
        name = names[pick % names.size]
        enter(tab, typed_as(name, typing), field)
        _ = named.add(name)
        expect Set.of(tab.texts(css(chosen))) == named
      }
    }
  })
}
