// Whatever someone does between pressing Change and saving, the mix ends up with all that they
// typed, unless it has been changed elsewhere meanwhile. Then that change stands, and they're told.
import calls { Edit }
import test_tabs { BrowserTab, css }
import server/scenarios { wait }
import ../share/materials { Name }
import ../share/mix { Mix }
import ../share/pairs { Amount }
import ./helpers/rig { Rig, dose, on_rig }
import ./mixes { Recipe }

with scenarios, test_tabs

type Detour = stay | reload | record_a_test | visit_the_chart | open_in_a_new_tab
type Elsewhere = nothing | renamed | less_lime

// Returns the tab that has the Change screen afterward.
fn after(detour: Detour, rig: Rig, tab: BrowserTab) -> BrowserTab {
  match detour {
    :stay => {}
    :reload => tab.reload()
    :record_a_test => {
      tab.click(css(".cell"))
      for label in ["Record a test", "Yes, it passed", "Record test"] { tab.click(label) }
    }
    :visit_the_chart => {
      tab.click("Chart")
      tab.back()
    }
    :open_in_a_new_tab => return rig.ann.open_tab(tab.address())
  }

  tab
}

fn mix_of(rig: Rig, gel: Amount, lime: Amount) -> Mix {
  Mix { fluid_id: rig.fresh, doses: [dose(rig.gel, gel), dose(rig.lime, lime)] }
}

test "a change is saved whole, or else is refused because of another that it would undo" {
  set_time_limit(2m)
  (detour, elsewhere) = (each(Detour.all), each(Elsewhere.all))
  on_rig(rig => {
    first = Recipe { name: "Well 4 & 5, 50% #2 ", plan: mix_of(rig, 20, 4.125) }
    id = rig.ann.send(Server.mixes.save(first.plan, first.name))
    var tab = rig.ann.open_tab("/mixes/{id}")
    tab.click("Change")
    tab.type("Mix name", "Top hole")
    tab.type("Amount of Gel", "25")

    other: Recipe? = match elsewhere {
      :nothing => none
      :renamed => Recipe { ..first, name: "Sweep" }
      :less_lime => Recipe { ..first, plan: mix_of(rig, 20, 3) }
    }

    if other is some(recipe) {
      _ = rig.ann.send(Server.mixes.update(id, Edit.of(first, recipe)))
    }

    wait(2s)
    tab = after(detour, rig, tab)
    tab.click("Save changes")

    typed = Recipe { name: "Top hole", plan: mix_of(rig, 25, 4.125) }
    expect rig.ann.send(Server.mixes.one(id)).recipe == (other else typed)
    expect tab.has_text(css("body"), "You've changed this mix on another screen.")
      == (other is not none)
  })
}

test "a link that doesn't say what the mix began as can't change it" {
  on_rig(rig => {
    id = rig.ann.send(Server.mixes.save(mix_of(rig, 20, 4), "Spud mud"))
    tab = rig.ann.open_tab("/mixes/{id}/change?mix={rig.fresh}~{rig.gel}_25~{rig.lime}_4")
    tab.type("Mix name", "Top hole")
    tab.click("Save changes")
    expect tab.has_text(css("body"), "This link is incomplete.")
    expect rig.ann.send(Server.mixes.one(id)).recipe.plan == mix_of(rig, 20, 4)
  })
}

test "a mix can be changed and keep its name, whatever that has in it" {
  name: Name = each(" Well 4 & 5, 50% #2 ", "a+b=c?", "Boue n°2 \u{1f6e2}", "..")
  on_rig(rig => {
    id = rig.ann.send(Server.mixes.save(mix_of(rig, 20, 4), name))
    tab = rig.ann.open_tab("/mixes/{id}")
    tab.click("Change")
    tab.type("Amount of Gel", "25")
    tab.reload()
    tab.click("Save changes")
    expect rig.ann.send(Server.mixes.one(id)).recipe == Recipe { name, plan: mix_of(rig, 25, 4) }
  })
}
