import calls { Edit, Seen }
import time
import extra/data_table { Query }
import server/access_test { Customer }
import server/scenarios { TestClient, anonymous }
import server/two_worlds
import ../share/mix { Mix }
import ./account { joined, signed_in }
import ./helpers/rig { entry, new_pair }
import ./main { play }
import ./mixes { Recipe }
import ./people { invited }
import ./bench
import ./bench_plan
import ./catalog
import ./checking
import ./takings

// This finds each export by itself, and fails if it lets in a visitor or someone who has left, or
// lets one person at another's data. What the whole crew shares is listed.
test "each route keeps users apart" with scenarios {
  set_time_limit(5m)
  access_test.run(play, set_up_users, [
    :shared("/_calls/account/join"),
    :shared("/_calls/reset/*"),
    :shared("/_calls/catalog/* /_calls/common_materials/*"),
    :shared("/_calls/mixes/list /_calls/mixes/one /_calls/mixes/save"),
    :shared_input("/_calls/mixes/update", "fluid_id"),
    :shared_input("/_calls/mixes/update", "additive_id"),
    :shared("/_calls/chart/* /_calls/checking/*"),
    :shared("/_calls/backlog/* /_calls/bench_log/* /_calls/bench_plan/*"),
    :shared("/_calls/bench/* except /_calls/bench/retire"),
    :shared("/_calls/takings/take_jar"),
  ])
}

// The test above lets a `:shared` route send anything. This one plays a scene twice, changing only
// a secret, and fails if any route then sends an outsider something different.
test "only a lead can tell what a member's email address is" with scenarios {
  set_time_limit(5m)
  two_worlds.run(play, worlds => {
    (lead, (bo, _)) = (signed_in("lead"), invited("bo", :engineer))
    pair = new_pair(bo, "bo")
    _ = worlds.secretly_either(
      owner: lead,
      outsiders: [bo, anonymous()],
      () => lead.post_call(Server.people.invite(:crew, "Ann", "ann@example.com")),
      () => lead.post_call(Server.people.invite(:crew, "Ann", "amy@example.com")),
    )

    _ = bo.send(Server.bench.record(entry(:pass, pair)))
    label = catalog.Label { name: "bo gel", purpose: :other }
    _ = bo.post_call(Server.catalog.relabel_additive(pair.first.additive_id, Edit.of(label, label)))
  })
}

// An export that says `by anyone` is otherwise taken at its word, so this lists those that may.
const members_only =
  "/_calls/* except /_calls/account/join /_calls/account/sign_in /_calls/reset/* /_calls/sign_out"

// This is called for each of two engineers, on one server. Its calls show the test how to make each
// export work.
fn set_up_users(name: Str) -> Customer {
  (lead, crew, signed_out) = (signed_in("lead"), joined("crew-{name}"), joined("old-{name}"))
  expect signed_out.post("/_calls/sign_out", "").status() == 204
  (engineer, _) = invited(name, :engineer)
  (leaver, leaver_id) = invited("left-{name}", :lead)
  pair = new_pair(engineer, name)
  _ = engineer.send(Server.bench.record(entry(:failure, pair)))
  mix = Mix { fluid_id: pair.fluid_id, doses: [pair.first, pair.second] }
  _ = engineer.send(Server.checking.grid(mix, since: time.Date.parse("2026-06-01")))
  recipe = Recipe { name: "Spud mud", plan: mix }
  mix_id = engineer.send(Server.mixes.save(mix, recipe.name))
  _ = engineer.send(Server.mixes.update(mix_id, Edit.of(recipe, recipe)))
  take_a_jar(engineer, name)
  Customer {
    people: [engineer],
    staff: [lead],  // They may see every user's data.
    staff_only: ["/_calls/people/*"],
    refused: [
      (signed_out, members_only),
      (anonymous(), members_only),
      (
        crew,
        "/_calls/bench/record /_calls/takings/take_jar /_calls/catalog/* except /_calls/catalog/list",
      ),
    ],
    leavers: [(leaver, lead.new_call(Server.people.set_disabled(leaver_id, true)))],
  }
}

// This leaves the engineer holding a jar, which they've also released once.
fn take_a_jar(engineer: TestClient, name: Str) {
  jar = new_pair(engineer, "{name}'s other")
  _ = engineer.send(
    Server.mixes.save(Mix { fluid_id: jar.fluid_id, doses: [jar.first, jar.second] }, "Pill")
  )
  engineer.send(Server.takings.take_jar(jar))
  mine = engineer.send(Server.bench_plan.list(Query { filter: "mine:true" })).page.rows
  engineer.send(Server.takings.release(Seen.of(mine[0].taking else panic("it was taken"))))
  engineer.send(Server.takings.take_jar(jar))
}
