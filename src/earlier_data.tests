// Twins and tests that an earlier release could save, and this one can't.
import test_tabs
import time
import server/members
import server/saved_state
import server/scenarios { start }
import server/store
import ../share/marks { Outcome }
import ../share/materials { Name, Unit }
import ../share/pairs { Dose, Pair }
import ./account { signed_in }
import ./bench
import ./helpers/renaming { name_of }
import ./helpers/rig { dose }
import ./helpers/screens { enter, enter_mix, marks_on, names_in_mix }
import ./main
import ./roles { Role }
import ./state { Additive, BenchTest, Fluid, store_options }

with scenarios, test_tabs

// That release's rules allowed all of these rows.
type EarlierState {
  names: store.Table<Text, Text> = store.Table(),
  additives: store.Table<Text, Additive> = store.Table(),
  fluids: store.Table<Text, Fluid> = store.Table(),
  tests: store.Table<Int, BenchTest> = store.Table(),
}

EarlierState is store.Tables

EarlierState is saved_state.Stored {
  keeps_members = true
  keeps_jobs = true

  fn rules(_before: EarlierState, _after: EarlierState, edit _tx: saved_state.Tx) {}
}

const earlier_database = saved_state.Database<EarlierState>.new()

const straight = "Driller's salt"
const curly = "Driller’s salt"

// Each additive's id is its position.
const additives: List<Name> = ["Bentonite", straight, curly, "Glycol", "Oil", "Barite", "Starch"]

fn EarlierState.fill(edit self, author_id: Str) {
  @fluids.insert("fresh", Fluid { name: "Fresh water" })
  for i, name in additives {
    unit: Unit = if i is 3 | 4 { :percent_by_volume } else { :pounds_per_barrel }
    @additives.insert("{i}", Additive { name, purpose: :other, unit })
  }

  tests: List<(Dose, Dose, Outcome, Int)> = [
    (dose("0", 20), dose("1", 2), :failure, 1969),
    (dose("0", 20), dose("2", 2), :pass, 1969),
    (dose("3", 80), dose("4", 80), :pass, 1969),
    (dose("5", 1), dose("6", 1), :pass, 27),
  ]

  for i, (first, second, outcome, year) in tests {
    @tests.insert(i + 1, BenchTest {
      pair: Pair { fluid_id: "fresh", first, second },
      outcome,
      tested_on: time.Date.of(year, 1, 5) else panic("it's a date"),
      notes: "",
      author_id,
      recorded_at: Moment.epoch(),
    })
  }
}

fn add_pat(name: Str) {
  with saved_state.Store = earlier_database.open(store_options) {
    members.add_admin_from_env_with(
      "PAT",
      "PASSWORD",
      earlier_database,
      Role.lead.rank(),
      (draft, pat) => {
        draft.state.names.insert(pat.id, name)
        if draft.state.tests.size() == 0 { draft.state.fill(pat.id) }
      },
    )
  }
}

// With NAME set, this only adds a lead of that name, and the first time, the rows above.
fn either_release() -> u8 {
  name = Env.get("NAME") else ""
  if name.is_empty() { return main.main() }
  add_pat(name) catch e { panic("the earlier release failed: {e}") }
  0
}

fn on_earlier_data(scene: fn()) {
  scenarios.run(either_release, autostart: false, settings: ["PASSWORD=a-password"], () => {
    for (email, name) in [("pat", "Pat O'Brien"), ("other", "Pat O’Brien"), ("", "")] {
      start(["PAT={email}@example.com", "NAME={name}"])
      scenarios.wait(5s)
    }

    scene()
  })
}

test "twins that differ in an apostrophe stay, each with its own tests and its own spelling" {
  on_earlier_data(() => {
    expect name_of(signed_in("pat")) == "Pat O'Brien"
      and name_of(signed_in("other")) == "Pat O’Brien"

    (salt, mark) = each((straight, "Failed"), (curly, "Passed"))
    tab = signed_in("pat").open_tab("/")
    enter_mix(tab, [("Bentonite", "20"), (salt, "2")])
    enter(tab, salt)
    expect names_in_mix(tab) == ["Bentonite", salt] and marks_on(tab) == [mark]
  })
}

test "a test with over 100 percent, or a short year, counts until it's retired" {
  on_earlier_data(() => {
    (number, mix) =
      each((3, [("Glycol", "60"), ("Oil", "40")]), (4, [("Barite", "1"), ("Starch", "1")]))
    lead = signed_in("other")
    tab = lead.open_tab("/")
    enter_mix(tab, mix)
    expect marks_on(tab) == ["Passed"]

    lead.send(Server.bench.retire(number, "Nobody can have mixed this."))
    scenarios.wait(2s)
    expect marks_on(tab) == ["Untested"]
  })
}
