// Data in which two people share a name, as an earlier release could save and this one can't.
import server/members
import server/saved_state
import server/scenarios { start }
import server/store
import ./account { signed_in }
import ./bench
import ./helpers/renaming { name_of, rename, taken }
import ./helpers/rig { entry, new_pair }
import ./main
import ./roles { Role }
import ./state { store_options }

// The earlier release's names, which had no index and no rule against sharing one.
type EarlierState { names: store.Table<Text, Text> = store.Table() }

EarlierState is store.Tables

EarlierState is saved_state.Stored {
  keeps_members = true
  keeps_jobs = true

  fn rules(_before: EarlierState, _after: EarlierState, edit _tx: saved_state.Tx) {}
}

const earlier_database = saved_state.Database<EarlierState>.new()

fn add_ann_lee() {
  with saved_state.Store = earlier_database.open(store_options) {
    members.add_admin_from_env_with(
      "TWIN",
      "PASSWORD",
      earlier_database,
      Role.engineer.rank(),
      (draft, twin) => { draft.state.names.insert(twin.id, "Ann Lee") },
    )
  }
}

// With TWIN set, this only adds an engineer at that address.
fn either_release() -> u8 {
  if (Env.get("TWIN") else "").is_empty() { return main.main() }
  add_ann_lee() catch e { panic("the earlier release failed: {e}") }
  0
}

test "people who already share a name work as before, and either can take a free one"
    with scenarios {
  scenarios.run(either_release, autostart: false, settings: ["PASSWORD=a-password"], () => {
    for twin in ["ann@example.com", "other@example.com", ""] {
      start(["TWIN={twin}"])
      scenarios.wait(5s)
    }

    twins = [signed_in("ann"), signed_in("other")]
    pair = new_pair(twins[0], "Ann's")
    for twin in twins {
      number = twin.send(Server.bench.record(entry(:pass, pair)))
      expect twin.send(Server.bench.one(number)).author == "Ann Lee"
      rename(twin, "Ann Lee")
    }

    leaver = each(0, 1)
    rename(twins[leaver], "Ann Lee B")
    expect rename(twins[leaver], "Ann Lee") fails e and e.message == taken
    expect name_of(twins[leaver]) == "Ann Lee B" and name_of(twins[1 - leaver]) == "Ann Lee"
  })
}
