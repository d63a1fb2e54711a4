// A mix whose percentages total over 100 can be checked, but not saved. Nor can such a test.
import calls { Edit, Seen }
import test_tabs { css }
import extra/data_table { Query }
import server/members
import server/saved_state
import server/scenarios { TestClient, kill, start }
import server/store
import ../share/pairs { Amount, Dose, Pair }
import ../share/plans { Plan }
import ./account { signed_in }
import ./bench
import ./bench_plan
import ./checking
import ./helpers/rig { dose, entry, on_rig }
import ./helpers/screens { enter_mix, marks_on }
import ./main
import ./mixes { Recipe }
import ./roles { Role }
import ./state { Additive, Fluid, Mix, store_options }
import ./takings

with scenarios, test_tabs

fn refusal(total: Str) -> Text {
  "This mix's percentages total {total}, and can't be over 100."
}

test "a mix is saved or changed only if its percentages total 100 at most, but is always checked" {
  on_rig(rig => {
    (glycol, ester) = (rig.add("Glycol", :percent_by_volume), rig.add("Ester", :percent_by_volume))
    full = Recipe {
      name: "Full",
      plan: Plan { fluid_id: rig.fresh, doses: [dose(glycol, 60), dose(rig.oil, 40)] },
    }

    id = rig.cy.send(Server.mixes.save(full.plan, full.name))
    heavy = Plan { ..full.plan, doses: [dose(glycol, 60), dose(rig.gel, 200)] }
    _ = rig.cy.send(Server.mixes.save(heavy, "Heavy"))

    too_much: List<(List<Dose>, Text)> = [
      ([dose(glycol, 60), dose(rig.oil, 40.001)], "100.001"),
      ([dose(glycol, 40), dose(rig.oil, 40), dose(ester, 40)], "120"),
    ]

    for (doses, total) in too_much {
      plan = Plan { ..full.plan, doses }
      expect rig.cy.send(Server.checking.grid(plan)).portions.size == doses.size
      expect rig.cy.send(Server.mixes.save(plan, "Over")) fails e and e.message == refusal(total)
      expect rig.cy.send(Server.mixes.update(id, Edit.of(full, Recipe { ..full, plan }))) fails e
        and e.message == refusal(total)
    }

    expect rig.cy.send(Server.mixes.list()).map(it => it.name) == ["Full", "Heavy"]
    expect rig.cy.send(Server.mixes.one(id)).recipe == full
  })
}

test "the page gives the reason, for a new mix and for a change" {
  on_rig(rig => {
    _ = rig.add("Glycol", :percent_by_volume)
    tab = rig.cy.open_tab("/")
    enter_mix(tab, [("Glycol", "60"), ("Oil", "40.001")])
    expect marks_on(tab) == ["Untested"]
    tab.click("Save mix")
    tab.type("Name", "Pill")
    tab.click("Save")
    expect tab.has_text(css("dialog"), refusal("100.001"))

    tab.click("Cancel")
    tab.type("Amount of Oil", "40")
    tab.click("Save mix")
    tab.type("Name", "Pill")
    tab.click("Save")
    tab.click("Change")
    tab.type("Amount of Oil", "41")
    tab.click("Save changes")
    expect tab.has_text(css("main"), refusal("101"))
  })
}

// ## Tests

fn jar_refusal(total: Str) -> Text {
  "This test's percentages total {total}, and can't be over 100."
}

test "a test is recorded only if its two percentages total 100 at most" {
  on_rig(rig => {
    glycol = rig.add("Glycol", :percent_by_volume)
    full = Pair { fluid_id: rig.fresh, first: dose(glycol, 60), second: dose(rig.oil, 40) }
    expect rig.record(:pass, Pair {
      ..full,
      first: dose(glycol, 80),
      second: dose(rig.oil, 80),
    }) fails e and e.message == jar_refusal("160")

    expect rig.record(:failure, Pair { ..full, second: dose(rig.oil, 40.001) }) fails e
      and e.message == jar_refusal("100.001")

    heavy = Pair { ..full, first: dose(glycol, 100), second: dose(rig.gel, 200) }
    expect rig.record(:pass, full) == 1 and rig.record(:pass, heavy) == 2
  })
}

test "the form gives the reason for refusing an impossible jar, and keeps what was typed" {
  on_rig(rig => {
    _ = rig.add("Glycol", :percent_by_volume)
    tab = rig.ann.open_tab("/tests/new")
    typed = [("First amount", "60"), ("Second amount", "40.001"), ("Notes", "Split.")]
    for (field, text) in [
      ("Base fluid", "Fresh water"), ("First additive", "Glycol"), ("Second additive", "Oil"),
    ] {
      tab.type(field, text)
    }

    for (field, text) in typed { tab.type(field, text) }
    for label in ["No, it failed", "Record test"] { tab.click(label) }
    expect tab.is_visible(jar_refusal("100.001")) and typed.all(it => tab.value(it.0) == it.1)

    tab.type("Second amount", "40")
    tab.click("Record test")
    expect tab.texts(css(".facts dd"))[..4] == ["Failure", "Fresh water", "60 % vol", "40 % vol"]
  })
}

// ## A mix that an earlier release saved

// That release had no rule about the total.
type EarlierState {
  names: store.Table<Text, Text> = store.Table(),
  additives: store.Table<Text, Additive> = store.Table(),
  fluids: store.Table<Text, Fluid> = store.Table(),
  mixes: store.Table<Text, Mix> = store.Table(),
}

EarlierState is store.Tables

EarlierState is saved_state.Stored {
  keeps_members = true
  keeps_jobs = true

  fn rules(_before: EarlierState, _after: EarlierState, edit _tx: saved_state.Tx) {}
}

const earlier_database = saved_state.Database<EarlierState>.new()

fn pill(oil: Amount) -> Recipe {
  Recipe {
    name: "Pill",
    plan: Plan { fluid_id: "fresh", doses: [dose("glycol", 60), dose("oil", oil)] },
  }
}

fn EarlierState.fill(edit self, owner_id: Str) {
  glycol = Additive { name: "Glycol", purpose: :other, unit: :percent_by_volume }
  @names.insert(owner_id, "Cy")
  @fluids.insert("fresh", Fluid { name: "Fresh water" })
  @additives.insert("glycol", glycol)
  @additives.insert("oil", Additive { ..glycol, name: "Oil" })
  @mixes.insert("pill", Mix {
    name: "Pill",
    plan: pill(60).plan,
    owner_id,
    saved_at: Moment.epoch(),
  })
}

fn save_earlier_mix() {
  with saved_state.Store = earlier_database.open(store_options) {
    members.add_admin_from_env_with(
      "OWNER",
      "PASSWORD",
      earlier_database,
      Role.engineer.rank(),
      (draft, owner) => { draft.state.fill(owner.id) },
    )
  }
}

// With OWNER set, this only saves a mix of 60 + 60 for that address.
fn either_release() -> u8 {
  if (Env.get("OWNER") else "").is_empty() { return main.main() }
  save_earlier_mix() catch e { panic("the earlier release failed: {e}") }
  0
}

fn with_earlier_mix(scene: fn(TestClient)) {
  scenarios.run(either_release, autostart: false, settings: ["PASSWORD=a-password"], () => {
    for owner in ["cy@example.com", ""] {
      start(["OWNER={owner}"])
      scenarios.wait(5s)
    }

    scene(signed_in("cy"))
  })
}

test "a mix that was saved at 60 + 60 still opens, and stops nothing else" {
  with_earlier_mix(cy => {
    _ = cy.send(Server.mixes.save(pill(40).plan, "Another"))
    kill()
    start([])
    expect cy.send(Server.mixes.one("pill")).recipe == pill(60)
    expect cy.send(Server.mixes.list()).size == 2
    expect cy.send(Server.bench_plan.list(Query {})).page.rows.map(it => it.jar.second.measure())
      == ["60 % vol"]
  })
}

test "the jar for a mix that was saved at 60 + 60 can still be taken, though not recorded" {
  with_earlier_mix(cy => {
    jar = Pair { fluid_id: "fresh", first: dose("glycol", 60), second: dose("oil", 60) }
    cy.send(Server.takings.take_jar(jar))
    expect cy.send(Server.bench.record(entry(:pass, jar))) fails e
      and e.message == jar_refusal("120")
    expect cy.send(Server.bench_plan.list(Query {})).page.rows.map(it => it.taking?.jar) == [jar]
  })
}

test "a mix that was saved at 60 + 60 can only be brought down to 100, or deleted" {
  with_earlier_mix(cy => {
    renamed = Recipe { ..pill(60), name: "Sweep" }
    for (recipe, total) in [(pill(50), "110"), (renamed, "120")] {
      expect cy.send(Server.mixes.update("pill", Edit.of(pill(60), recipe))) fails e
        and e.message == refusal(total)
    }

    if each(true, false) {
      _ = cy.send(Server.mixes.update("pill", Edit.of(pill(60), pill(40))))
      expect cy.send(Server.mixes.one("pill")).recipe == pill(40)
    } else {
      cy.send(Server.mixes.delete("pill", Seen.of(pill(60))))
      expect cy.send(Server.mixes.list()).is_empty()
    }
  })
}
