// The real server beside a plain model that's written from NOTES.md, and shares no code with it.
// The proofs are each about one call, and this is about what a run of them adds up to.
import calls { Edit, Seen }
import time
import extra/data_table { Query }
import server/scenarios { TestClient, kill, start }
import ../share/grids { Tally }
import ../share/marks { Outcome, Verdict }
import ../share/materials
import ../share/mix { Mix }
import ../share/pairs { Dose, Pair }
import ./backlog
import ./bench
import ./bench_plan { ListedJar }
import ./catalog
import ./chart
import ./checking
import ./helpers/rig { Rig, dose, entry, on_rig }
import ./mixes { Recipe }
import ./people
import ./plain_plan { MixPair, PlainJar, PlainTaking, plain_plan }
import ./takings

with scenarios

// There are few of each, so that steps often meet.
type Person = cy | ann | lead
type Stuff = gel | lime | salt
type Level = low | high
type Day = earlier | later
type Oldest = Int where 0 <= it <= 2
data Scoop { stuff: Stuff, level: Level }
data Batch { in_brine: Bool, first: Scoop, second: Scoop, third: Scoop? }

type Step =
  | record(Person, Batch, Outcome, Day)
  | retire(Person, Oldest)
  | save(Person, Batch)
  | change(Person, Oldest, Batch)
  | delete(Person, Oldest)
  | remove(Person, Stuff)
  | take_jar(Person, Oldest)
  | release(Person, Oldest)
  | record_jar(Person, Oldest, Outcome)
  | demote_ann_briefly
  | crash

type Steps = List<Step> where it.size <= 20

data PlainTest { author: Person, mix: Mix, outcome: Outcome, day: Day, is_retired: Bool = false }
data PlainMix { id: Text, owner: Person, recipe: Recipe }

data Model {
  tests: List<PlainTest> = [],
  mixes: List<PlainMix> = [],
  takings: List<PlainTaking> = [],
  removed: List<Text> = [],
}

fn client(rig: Rig, person: Person) -> TestClient { [rig.cy, rig.ann, rig.lead][Int(person)] }
fn name_of(person: Person) -> Text { ["cy", "ann", "Lead engineer"][Int(person)] }
fn id_of(rig: Rig, stuff: Stuff) -> Text { [rig.gel, rig.lime, rig.salt][Int(stuff)] }

fn mix_of(rig: Rig, batch: Batch) -> Mix {
  var scoops: List<Scoop> = [batch.first, batch.second]
  if batch.third is some(third) { scoops.push(third) }
  Mix {
    fluid_id: if batch.in_brine { rig.brine } else { rig.fresh },
    doses: scoops.map(it => dose(id_of(rig, it.stuff), if it.level == :low { 1 } else { 1.001 })),
  }
}

// The last of these is after every test.
const days = ["2026-12-31", "2027-01-01", "2027-01-02"]

fn has(mix: Mix, id: Str) -> Bool { mix.doses.any(it => it.additive_id == id) }

fn pairs_in(mix: Mix) -> List<Pair> {
  [(0, 1), (0, 2), (1, 2)].filter(it => it.1 < mix.doses.size).map(((i, j)) => {
    Pair { fluid_id: mix.fluid_id, first: mix.doses[i], second: mix.doses[j] }
  })
}

// ## The model

fn Model.accepts(self, mix: Mix) -> Bool {
  pairs_in(mix).all(it => it.first.additive_id != it.second.additive_id)
    and not @removed.any(id => has(mix, id))
}

fn Model.standing(self, fluid_id: Str, one_id: Str, other_id: Str) -> List<PlainTest> {
  @tests.filter(it => {
    not it.is_retired
      and it.mix.fluid_id == fluid_id
      and has(it.mix, one_id)
      and has(it.mix, other_id)
  })
}

fn PlainTest.had_enough(self, pair: Pair) -> Bool {
  [pair.first, pair.second].all(planned => {
    @mix.doses.any(it => it.additive_id == planned.additive_id and it.amount >= planned.amount)
  })
}

fn PlainTest.counts_against(self, pair: Pair) -> Bool {
  was_same = @mix.doses.has(pair.first) and @mix.doses.has(pair.second)
  @outcome == :failure and (was_same or not @had_enough(pair))
}

// `since` is a position in `days`.
fn Model.verdict(self, pair: Pair, since: Int = 0) -> Verdict {
  jars = @standing(pair.fluid_id, pair.first.additive_id, pair.second.additive_id)
  failures = jars.count(it => it.counts_against(pair))
  var passes =
    jars.filter(it => it.outcome == :pass and it.had_enough(pair) and Int(it.day) >= since)
  if failures == 0 {
    passes.retain(pass => not jars.any(it => it.counts_against(pairs_in(pass.mix)[0])))
  }

  var verdict = Verdict {
    mark: :untested,
    passes: passes.size,
    failures,
    stronger_failures: jars.count(it => it.outcome == :failure and not it.counts_against(pair)),
  }

  if verdict.passes > 0 { verdict.mark = :passed }
  if verdict.failures > 0 {
    verdict.mark = if verdict.passes > 0 { :disputed } else { :failed }
  }

  verdict
}

fn Model.bench_plan(self, rig: Rig) -> List<PlainJar> {
  pairs = @mixes.flat_map(saved => pairs_in(saved.recipe.plan)
    .map(pair => MixPair { mix: saved.recipe.name, pair }))
  plain_plan(rig.cy.send(Server.catalog.list()), pairs, @takings, pair => @verdict(pair).mark)
}

fn Model.record(edit self, rig: Rig, person: Person, jar: Pair, outcome: Outcome, day: Day) {
  mix = Mix { fluid_id: jar.fluid_id, doses: [jar.first, jar.second] }
  reply = client(rig, person).post_call(Server.bench.record(entry(outcome, jar, days[Int(day)])))
  if is_done(reply.status(), may: person != :cy, is_valid: @accepts(mix)) {
    @tests.push(PlainTest { author: person, mix, outcome, day })
    @takings.retain(it => it.jar != jar and it.jar != jar.swapped())
  }
}

// Takes a step on both, and expects them to agree on whether it's allowed.
fn Model.take_step(edit self, rig: Rig, step: Step, name: Str) {
  match step {
    :record(person, batch, outcome, day) => {
      @record(rig, person, pairs_in(mix_of(rig, batch))[0], outcome, day)
    }
    :retire(person, at) => {
      jar = copy (@tests.get(at) else return)
      reply = client(rig, person).post_call(Server.bench.retire(at + 1, "Dirty jar"))
      if is_done(
        reply.status(),
        may: person == jar.author or person == :lead,
        is_valid: not jar.is_retired,
      ) {
        @tests[at].is_retired = true
      }
    }
    :save(person, batch) => {
      recipe = Recipe {
        name: materials.Name.of(name) else panic("it's short"),
        plan: mix_of(rig, batch),
      }

      saving = Server.mixes.save(recipe.plan, recipe.name)
      if @accepts(recipe.plan) {
        @mixes.push(PlainMix { id: client(rig, person).send(saving), owner: person, recipe })
      } else {
        expect client(rig, person).send(saving) fails e and e.kind is :invalid
      }
    }
    :change(person, at, batch) => {
      saved = copy (@mixes.get(at) else return)
      recipe = Recipe { ..saved.recipe, plan: mix_of(rig, batch) }
      reply =
        client(rig, person).post_call(Server.mixes.update(saved.id, Edit.of(saved.recipe, recipe)))
      if is_done(reply.status(), may: person == saved.owner, is_valid: @accepts(recipe.plan)) {
        @mixes[at].recipe = recipe
      }
    }
    :delete(person, at) => {
      saved = copy (@mixes.get(at) else return)
      reply = client(rig, person).post_call(Server.mixes.delete(saved.id, Seen.of(saved.recipe)))
      if is_done(reply.status(), may: person == saved.owner or person == :lead) {
        @mixes.remove(at)
      }
    }
    :remove(person, stuff) => {
      id = id_of(rig, stuff)
      additive = rig.cy.send(Server.catalog.list()).additive(id)
      expect (additive is none) == @removed.has(id)
      reply =
        client(rig, person).post_call(Server.catalog.remove_additive(Seen.of(additive else return)))
      is_used = @tests.any(it => has(it.mix, id))
        or @mixes.any(it => has(it.recipe.plan, id))
        or @takings.any(it => it.jar.first.additive_id == id or it.jar.second.additive_id == id)
      if is_done(reply.status(), may: person == :lead, is_valid: not is_used) { @removed.push(id) }
    }
    :take_jar(person, at) => {
      jar = copy (@bench_plan(rig).get(at) else return)
      reply = client(rig, person).post_call(Server.takings.take_jar(jar.pair))
      if is_done(reply.status(), may: person != :cy, is_valid: jar.taker is none) {
        @takings.push(PlainTaking { jar: jar.pair, taker: name_of(person) })
      }
    }
    :release(person, at) => {
      jar = copy (@bench_plan(rig).get(at) else return)
      seen = Seen.of(listed_jars(rig)[at].taking else return)
      reply = client(rig, person).post_call(Server.takings.release(seen))
      if is_done(reply.status(), may: jar.taker == name_of(person) or person == :lead) {
        @takings.retain(it => it.jar != jar.pair)
      }
    }
    :record_jar(person, at, outcome) => {
      jar = copy (@bench_plan(rig).get(at) else return)
      @record(rig, person, jar.pair.swapped(), outcome, :later)
    }
    :demote_ann_briefly => {
      ann_id = people.id_of(rig.lead, "ann")
      rig.lead.send(Server.people.set_role(ann_id, :crew))
      rig.lead.send(Server.people.set_role(ann_id, :engineer))
      @takings.retain(it => it.taker != "ann")
    }
    :crash => {
      kill()
      start([])
    }
  }
}

fn is_done(status: Int, may: Bool, is_valid: Bool = true) -> Bool {
  expect status == if not may { 403 } else if is_valid { 200 } else { 400 }
  may and is_valid
}

// ## What people then see

fn Model.expect_mixes(self, rig: Rig) {
  listed = rig.cy.send(Server.mixes.list())
  expect listed.map(it => it.id) == @mixes.map(it => it.id)
  for i, saved in @mixes {
    expected = pairs_in(saved.recipe.plan).map(pair => (pair, @verdict(pair)))
    shown = rig.cy.send(Server.mixes.one(saved.id))
    expect shown.recipe == saved.recipe
    expect shown.grid.cells.map(it => (it.pair, it.verdict)) == expected
    expect rig.cy.send(Server.checking.grid(saved.recipe.plan)) == shown.grid
    for since, day in days {
      dated = rig.cy.send(Server.checking.grid(saved.recipe.plan, since: time.Date.parse(day)))
      expect dated.cells.map(it => (it.pair, it.verdict))
        == pairs_in(saved.recipe.plan).map(pair => (pair, @verdict(pair, since)))
    }

    names = expected.map(it => Text(it.1.mark.name))
    worst_first = ["failed", "disputed", "untested", "passed"]
    Tally { failed, disputed, untested, passed } = listed[i].counts
    expect [failed, disputed, untested, passed]
      == worst_first.map(name => names.count(it => it == name))
    expect worst_first.first_where(name => names.has(name)) == listed[i].worst.name
  }
}

fn Model.expect_untested_list(self, rig: Rig) {
  var waiting = List<(Pair, List<Text>)>()
  for saved in @mixes {
    for pair in pairs_in(saved.recipe.plan) {
      if @verdict(pair).mark != :untested { continue }
      at = waiting.find_where(it => it.0 == pair or it.0 == pair.swapped()) else waiting.size
      if at == waiting.size { waiting.push((pair, [])) }
      waiting[at].1.push(saved.recipe.name)
    }
  }

  found = rig.cy.send(Server.backlog.list(Query { page_size: 100 }))
  jars = found.page.rows
  expect jars.size == waiting.size and found.size == waiting.size
  for i, (pair, names) in waiting.sorted_by(it => -it.1.size) {
    doses: List<Dose> = [jars[i].first.dose(), jars[i].second.dose()]
    expect jars[i].fluid.id == pair.fluid_id and doses.has(pair.first) and doses.has(pair.second)
    expect jars[i].mixes == names
  }
}

fn listed_jars(rig: Rig) -> List<ListedJar> { rig.listed_jars(Query { page_size: 100 }) }

fn Model.expect_bench_plan(self, rig: Rig) {
  expect listed_jars(rig).map(it => PlainJar {
    pair: Pair {
      fluid_id: it.jar.fluid.id,
      first: it.jar.first.dose(),
      second: it.jar.second.dose(),
    },
    taker: it.taking?.taker,
    mixes: it.jar.mixes,
  }) == @bench_plan(rig)
}

fn Model.expect_chart(self, rig: Rig) {
  for fluid_id in [rig.fresh, rig.brine] {
    records = rig.cy.send(Server.chart.of_fluid(fluid_id))?.records else panic("there are fluids")
    for (one_id, other_id) in [(rig.gel, rig.lime), (rig.salt, rig.gel), (rig.lime, rig.salt)] {
      jars = @standing(fluid_id, one_id, other_id)
      own = records.filter(it => [it.one_id, it.other_id].all(id => id == one_id or id == other_id))
      passes = jars.count(it => it.outcome == :pass)
      expect own.size == min(jars.size, 1)
      expect own.all(it => it.passes == passes and it.failures == jars.size - passes)
    }
  }
}

fn run(steps: [Step]) {
  on_rig(rig => {
    var model = Model {}
    for i, step in steps {
      model.take_step(rig, step, "Mix {i}")
      model.expect_mixes(rig)
      model.expect_untested_list(rig)
      model.expect_bench_plan(rig)
      model.expect_chart(rig)
    }
  })
}

test "the server agrees with a plain model" (steps: Steps) {
  set_time_limit(3m)
  run(steps)
}

test "the server agrees with a plain model, through a shift that has every mark" {
  (gel, lime, salt) = (
    Scoop { stuff: :gel, level: :low },
    Scoop { stuff: :lime, level: :low },
    Scoop { stuff: :salt, level: :low },
  )
  jar = Batch { in_brine: false, first: gel, second: lime, third: none }
  stronger = Batch { ..jar, first: Scoop { ..lime, level: :high }, second: gel }
  run([
    :save(:cy, Batch { ..jar, third: salt }),
    :save(:ann, Batch { ..jar, first: lime, second: gel }),
    :record(:lead, stronger, :failure, :earlier),
    :record(:ann, jar, :failure, :earlier),
    :record(:ann, stronger, :pass, :later),
    :retire(:ann, 0),
    :retire(:lead, 1),
    :record(:ann, jar, :pass, :earlier),
    :remove(:lead, :salt),
    :change(:cy, 0, stronger),
    :crash,
    :remove(:lead, :salt),
    :change(:cy, 0, Batch { ..jar, third: salt }),
    :delete(:lead, 0),
    :delete(:ann, 0),
    :remove(:lead, :gel),
  ])
}

test "the server agrees with a plain model, through a shift in which jars are taken" {
  (gel, lime) = (Scoop { stuff: :gel, level: :high }, Scoop { stuff: :lime, level: :low })
  jar = Batch { in_brine: false, first: gel, second: lime, third: none }
  other = Batch {
    ..jar,
    first: Scoop { ..lime, level: :high },
    second: Scoop { ..gel, level: :low },
  }

  run([
    :save(:cy, Batch { ..jar, third: Scoop { stuff: :salt, level: :low } }),
    :take_jar(:cy, 0),
    :take_jar(:ann, 0),
    :take_jar(:lead, 0),
    :take_jar(:lead, 2),
    :save(:cy, other),
    :crash,
    :release(:cy, 1),
    :release(:ann, 1),
    :take_jar(:ann, 0),
    :record_jar(:lead, 0, :failure),
    :take_jar(:ann, 0),
    :delete(:cy, 0),
    :remove(:lead, :salt),
    :demote_ann_briefly,
    :release(:lead, 1),
    :remove(:lead, :salt),
  ])
}
