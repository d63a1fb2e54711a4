// What an earlier release could save, and this one can't, still opens and works. When a new rule
// refuses rows that may already be saved, add a section here.
import calls { Edit, Seen }
import test_tabs
import time
import extra/data_table { Query }
import server/scenarios { TestClient, kill, start }
import ../share/marks { Outcome }
import ../share/materials { Name, Unit }
import ../share/mix { Mix }
import ../share/pairs { Amount, Dose, Pair }
import ./account { signed_in }
import ./bench
import ./bench_plan
import ./helpers/earlier_release { EarlierState, Member, on_earlier_data }
import ./helpers/renaming { name_of, rename, taken }
import ./helpers/rig { dose, entry, new_pair }
import ./helpers/screens { enter, enter_mix, marks_on, names_in_mix }
import ./mixes { Recipe }
import ./state { Additive, BenchTest, Fluid, SavedMix }
import ./takings

with scenarios, test_tabs

// Adds the base fluid "fresh", and these additives. Each is given as its id, name and unit.
fn add_catalog(edit db: EarlierState, additives: [(Text, Name, Unit)]) {
  db.fluids.insert("fresh", Fluid { name: "Fresh water" })
  for (id, name, unit) in additives {
    db.additives.insert(id, Additive { name, purpose: :other, unit })
  }
}

fn add_test(
  edit db: EarlierState,
  author_id: Str,
  outcome: Outcome,
  first: Dose,
  second: Dose,
  year: Int = 1969,
) {
  db.tests.insert(db.tests.size() + 1, BenchTest {
    pair: Pair { fluid_id: "fresh", first, second },
    outcome,
    tested_on: time.Date.of(year, 1, 5) else panic("it's a date"),
    notes: "",
    author_id,
    recorded_at: Moment.epoch(),
  })
}

// ## People with just the same name

test "people who already share a name work as before, and either can take a free one" {
  people = ["ann", "other"].map(login => Member { login, name: "Ann Lee", role: :engineer })
  on_earlier_data(
    people,
    (_, _) => {},
    () => {
      twins = [signed_in("ann"), signed_in("other")]
      pair = new_pair(twins[0], "Ann's")
      for twin in twins {
        number = twin.send(Server.bench.record(entry(:pass, pair)))
        expect twin.send(Server.bench.one(number)).author == "Ann Lee"
        rename(twin, "Ann Lee")
      }

      leaver = each(0, 1)
      rename(twins[leaver], "Ann Lee B")
      expect rename(twins[leaver], "Ann Lee") fails e and e.message == taken
      expect name_of(twins[leaver]) == "Ann Lee B" and name_of(twins[1 - leaver]) == "Ann Lee"
    },
  )
}

// ## People and additives whose names differ in an apostrophe

const straight = "Driller's salt"
const curly = "Driller’s salt"

fn add_twin_salts(edit db: EarlierState, author_id: Str) {
  add_catalog(edit db, [
    ("bentonite", "Bentonite", :pounds_per_barrel),
    ("straight", straight, :pounds_per_barrel),
    ("curly", curly, :pounds_per_barrel),
  ])
  add_test(edit db, author_id, :failure, dose("bentonite", 20), dose("straight", 2))
  add_test(edit db, author_id, :pass, dose("bentonite", 20), dose("curly", 2))
}

test "twins that differ in an apostrophe stay, each with its own tests and its own spelling" {
  people = [
    Member { login: "pat", name: "Pat O'Brien", role: :lead },
    Member { login: "other", name: "Pat O’Brien", role: :lead },
  ]

  on_earlier_data(people, add_twin_salts, () => {
    expect name_of(signed_in("pat")) == "Pat O'Brien"
      and name_of(signed_in("other")) == "Pat O’Brien"

    (salt, mark) = each((straight, "Failed"), (curly, "Passed"))
    tab = signed_in("pat").open_tab("/")
    enter_mix(tab, [("Bentonite", "20"), (salt, "2")])
    enter(tab, salt)
    expect names_in_mix(tab) == ["Bentonite", salt] and marks_on(tab) == [mark]
  })
}

// ## Tests of over 100 percent, or with a short year

fn add_impossible_tests(edit db: EarlierState, author_id: Str) {
  add_catalog(edit db, [
    ("glycol", "Glycol", :percent_by_volume),
    ("oil", "Oil", :percent_by_volume),
    ("barite", "Barite", :pounds_per_barrel),
    ("starch", "Starch", :pounds_per_barrel),
  ])
  add_test(edit db, author_id, :pass, dose("glycol", 80), dose("oil", 80))
  add_test(edit db, author_id, :pass, dose("barite", 1), dose("starch", 1), year: 27)
}

test "a test with over 100 percent, or a short year, counts until it's retired" {
  people = ["author", "lead"].map(login => Member { login, name: login, role: :lead })
  on_earlier_data(people, add_impossible_tests, () => {
    (number, mix) =
      each((1, [("Glycol", "60"), ("Oil", "40")]), (2, [("Barite", "1"), ("Starch", "1")]))
    lead = signed_in("lead")
    tab = lead.open_tab("/")
    enter_mix(tab, mix)
    expect marks_on(tab) == ["Passed"]

    lead.send(Server.bench.retire(number, "Nobody can have mixed this."))
    scenarios.wait(2s)
    expect marks_on(tab) == ["Untested"]
  })
}

// ## A mix of over 100 percent

fn pill(oil: Amount) -> Recipe {
  Recipe {
    name: "Pill",
    plan: Mix { fluid_id: "fresh", doses: [dose("glycol", 60), dose("oil", oil)] },
  }
}

fn add_overfull_mix(edit db: EarlierState, owner_id: Str) {
  add_catalog(edit db, [
    ("glycol", "Glycol", :percent_by_volume), ("oil", "Oil", :percent_by_volume),
  ])
  db.mixes.insert("pill", SavedMix {
    name: "Pill",
    mix: pill(60).plan,
    owner_id,
    saved_at: Moment.epoch(),
  })
}

fn with_overfull_mix(scene: fn(TestClient)) {
  cy = Member { login: "cy", name: "Cy", role: :engineer }
  on_earlier_data([cy], add_overfull_mix, () => scene(signed_in("cy")))
}

test "a mix that was saved at 60 + 60 still opens, and stops nothing else" {
  with_overfull_mix(cy => {
    _ = cy.send(Server.mixes.save(pill(40).plan, "Another"))
    kill()
    start([])
    expect cy.send(Server.mixes.one("pill")).recipe == pill(60)
    expect cy.send(Server.mixes.list()).size == 2
    expect cy.send(Server.bench_plan.list(Query {})).page.rows.map(it => it.jar.second.measure())
      == ["60 % vol"]
  })
}

test "the jar for a mix that was saved at 60 + 60 can still be taken, though not recorded" {
  with_overfull_mix(cy => {
    jar = Pair { fluid_id: "fresh", first: dose("glycol", 60), second: dose("oil", 60) }
    cy.send(Server.takings.take_jar(jar))
    expect cy.send(Server.bench.record(entry(:pass, jar))) fails e
      and e.message == "This test's percentages total 120, and can't be over 100."
    expect cy.send(Server.bench_plan.list(Query {})).page.rows.map(it => it.taking?.jar) == [jar]
  })
}

test "a mix that was saved at 60 + 60 can only be brought down to 100, or deleted" {
  with_overfull_mix(cy => {
    renamed = Recipe { ..pill(60), name: "Sweep" }
    for (recipe, total) in [(pill(50), "110"), (renamed, "120")] {
      expect cy.send(Server.mixes.update("pill", Edit.of(pill(60), recipe))) fails e
        and e.message == "This mix's percentages total {total}, and can't be over 100."
    }

    if each(true, false) {
      _ = cy.send(Server.mixes.update("pill", Edit.of(pill(60), pill(40))))
      expect cy.send(Server.mixes.one("pill")).recipe == pill(40)
    } else {
      cy.send(Server.mixes.delete("pill", Seen.of(pill(60))))
      expect cy.send(Server.mixes.list()).is_empty()
    }
  })
}
