import server/scenarios { anonymous, kill, start }
import ./helpers/rig { Rig, dose, on_rig }

with scenarios

fn spud_mud(rig: Rig) -> Recipe {
  Recipe {
    name: "Spud mud",
    plan: Mix { fluid_id: rig.fresh, doses: [dose(rig.gel, 20), dose(rig.lime, 4)] },
  }
}

test "only its owner changes a mix, only they or a lead delete it, and only they are offered that" {
  on_rig(rig => {
    recipe = spud_mud(rig)
    for (person, may_change, may_delete) in [
      (rig.cy, true, true),
      (rig.ann, false, false),
      (rig.lead, false, true),
    ] {
      id = rig.cy.send(Server.mixes.save(recipe.plan, recipe.name))
      shown = person.send(Server.mixes.one(id))
      expect shown.may_change == may_change and shown.may_delete == may_delete
      expect may_change
        != (person.send(Server.mixes.update(id, Edit.of(recipe, recipe))) fails e
          and e.kind is :forbidden)
      expect may_delete
        != (person.send(Server.mixes.delete(id, Seen.of(recipe))) fails e and e.kind is :forbidden)
    }

    kill()
    start([])
    expect rig.cy.send(Server.mixes.list()).size == 1
    expect anonymous().send(Server.mixes.list()) fails e and e.kind is :signed_out
  })
}

test "a mix that has changed can't be changed or deleted from a screen that's behind" {
  on_rig(rig => {
    first = spud_mud(rig)
    id = rig.cy.send(Server.mixes.save(first.plan, first.name))
    _ = rig.cy.send(Server.mixes.update(id, Edit.of(first, Recipe { ..first, name: "Top hole" })))
    late_change = Edit.of(first, Recipe { ..first, name: "Sweep" })
    expect rig.cy.send(Server.mixes.update(id, late_change)) fails e
      and e.message == changed_elsewhere
    expect rig.lead.send(Server.mixes.delete(id, Seen.of(first))) fails e
      and e.code == "changed_elsewhere"
    expect rig.cy.send(Server.mixes.one(id)).recipe.name == "Top hole"
  })
}

test "a mix that can't be checked can't be saved, whether as a new mix or as a change" {
  on_rig(rig => {
    good = spud_mud(rig)
    mix = Mix { ..good.plan, doses: [dose(rig.gel, 10), dose(each(rig.gel, "x"), 10)] }
    expect rig.cy.send(Server.mixes.save(mix, "Bad")) fails e and e.kind is :invalid

    id = rig.cy.send(Server.mixes.save(good.plan, good.name))
    expect rig.cy.send(Server.mixes.update(id, Edit.of(good, Recipe { ..good, plan: mix }))) fails e
      and e.kind is :invalid
  })
}

test "each person can have 100 saved mixes" {
  on_rig(rig => {
    saving = Server.mixes.save(spud_mud(rig).plan, "Spud mud")
    for _ in 0..100 { _ = rig.cy.send(saving) }
    expect rig.cy.send(saving) fails e
      and e.message == "You have 100 saved mixes. Delete one to make room."
    _ = rig.ann.send(saving)
  })
}
