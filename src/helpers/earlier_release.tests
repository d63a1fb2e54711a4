// Starts a scene on data that an earlier release could save, and this one can't.
import server/members
import server/saved_state
import server/scenarios { start }
import server/store
import ../main
import ../roles { Role }
import ../state { Additive, BenchTest, Fluid, SavedMix, store_options }

// These tables have no indexes and no rules, so they take any row. There are no takings, as there
// weren't before the Bench screen.
pub data EarlierState {
  names: store.Table<Text, Text> = store.Table(),
  additives: store.Table<Text, Additive> = store.Table(),
  fluids: store.Table<Text, Fluid> = store.Table(),
  mixes: store.Table<Text, SavedMix> = store.Table(),
  tests: store.Table<Int, BenchTest> = store.Table(),
}

pub EarlierState is store.Tables

pub EarlierState is saved_state.Stored {
  keeps_members = true
  keeps_jobs = true

  fn rules(_before: EarlierState, _after: EarlierState, edit _tx: saved_state.Tx) {}
}

const earlier_database = saved_state.Database<EarlierState>.new()

// A scene gets this person from `signed_in(login)`.
pub data Member { login: Text, name: Text, role: Role }

// `fill` adds the other rows, and is given the first member's id to save them under.
pub fn on_earlier_data(people: [Member], fill: concurrent fn(edit EarlierState, Str), scene: fn()) {
  scenarios.run(
    () => either_release(people, fill),
    autostart: false,
    settings: ["PASSWORD=a-password"],
    () => {
      // A start can add only one member, so the earlier release starts once for each.
      for email in people.map(email_of) + [""] {
        start(["MEMBER={email}"])
        scenarios.wait(5s)
      }

      scene()
    },
  )
}

fn email_of(person: Member) -> Text { "{person.login}@example.com" }

// With MEMBER set, this is the earlier release, which saves that member and ends.
fn either_release(people: [Member], fill: fn(edit EarlierState, Str)) -> u8 {
  email = Env.get("MEMBER") else ""
  person = people.first_where(it => email_of(it) == email) else return main.main()
  add_member(person, (state, id) => {
    if person == people[0] { fill(edit state, id) }
  }) catch e {
    panic("the earlier release failed: {e}")
  }

  0
}

fn add_member(person: Member, fill: fn(edit EarlierState, Str)) {
  with saved_state.Store = earlier_database.open(store_options) {
    members.add_admin_from_env_with(
      "MEMBER",
      "PASSWORD",
      earlier_database,
      person.role.rank(),
      (draft, added) => {
        draft.state.names.insert(added.id, person.name)
        fill(edit draft.state, added.id)
      },
    )
  }
}
