// Which jars to mix, so that a few tests answer for all the untested pairs of the saved mixes.
import ../share/pairs { Dose, Pair }
import ./checking
import ./state { Mix, State, Taking }

// An untested pair, and the name of the saved mix that has it.
data Need { pair: Pair, mix: Text }

// What the saved mixes and the takers have of two additives in one base fluid. Each pair is
// `in_order`, so two of them can be compared by their amounts alone.
data Group { needs: List<Need> = [], passed: List<Pair> = [], takings: List<Taking> = [] }

type GroupKey = (Text, Text, Text)

fn group_key(pair: Pair) -> GroupKey {
  (pair.fluid_id, pair.first.additive_id, pair.second.additive_id)
}

fn covers(jar: Pair, need: Pair) -> Bool {
  need.first.amount <= jar.first.amount and need.second.amount <= jar.second.amount
}

// A jar serves those of `needs` that it covers. A group's jars share that list, since one each
// could take the square of the memory.
pub type PlannedJar {
  pub readonly pair: Pair,
  pub readonly taking: Taking?,
  needs: Frozen<List<Need>>,
}

// The oldest mix is first.
pub fn PlannedJar.mixes(self) -> List<Text> {
  @needs.filter(need => covers(@pair, need.pair)).map(need => need.mix)
}

pub fn PlannedJar.mix_count(self) -> Size { @needs.count(need => covers(@pair, need.pair)) }

pub fn all_jars(db: State) -> List<PlannedJar> { jars_in(db, only: none) }

// Whether this jar is on the plan, and free. Other changes wait while a jar is being taken, so this
// plans just the jar's own group.
pub fn offers(db: State, jar: Pair) -> Bool {
  jars_in(db, only: group_key(jar)).any(it => it.taking is none and it.pair == jar)
}

fn jars_in(db: State, only: GroupKey? = none) -> List<PlannedJar> {
  var jars = List<PlannedJar>()
  for _, group in groups_in(db, only) { jars.append(jars_for(db, group)) }
  jars
}

fn is_in(pair: Pair, only: GroupKey?) -> Bool { only is none or only == group_key(pair) }

fn groups_in(db: State, only: GroupKey?) -> Map<GroupKey, Group> {
  var groups = Map<GroupKey, Group>()
  for mix in db.mixes.all().values() {
    for pair in mix.plan.pairs().map(it => it.in_order()) {
      if is_in(pair, only) { add_pair(edit groups, db, pair, mix) }
    }
  }

  for taking in db.takings.all().values() {
    if is_in(taking.jar, only) {
      groups.get_or_insert(group_key(taking.jar), Group {}).takings.push(taking)
    }
  }

  groups
}

fn add_pair(edit groups: Map<GroupKey, Group>, db: State, pair: Pair, mix: Mix) {
  match checking.verdict_on(db, pair).mark {
    :untested =>
      groups.get_or_insert(group_key(pair), Group {}).needs.push(Need { pair, mix: mix.name })
    :passed => groups.get_or_insert(group_key(pair), Group {}).passed.push(pair)
    :failed | :disputed => {}
  }
}

// ## One group's jars

fn jars_for(db: State, group: Group) -> List<PlannedJar> {
  needs = Frozen.of(group.needs)
  taken = group.takings.map(taking => taken_jar(db, taking, needs))

  // The needs that a taken jar serves leave the group.
  serving = taken.filter(jar => jar.mix_count() > 0)
  left = Frozen.of(group.needs.filter(need => not serving.any(jar => covers(jar.pair, need.pair))))
  taken
    + free_jars(db, left, group.passed).map(pair => PlannedJar { pair, taking: none, needs: left })
}

// A pass would be disputed if a failure counts against its jar, so such a jar serves nothing.
fn taken_jar(db: State, taking: Taking, needs: Frozen<List<Need>>) -> PlannedJar {
  if is_warned_against(db, taking.jar) {
    return PlannedJar { pair: taking.jar, taking, needs: Frozen.of([]) }
  }

  PlannedJar { pair: taking.jar, taking, needs }
}

fn free_jars(db: State, needs: [Need], passed: [Pair]) -> List<Pair> {
  joint = joint_jar(needs) else return []

  // If the joint jar failed, that would count against a passed pair that it doesn't cover.
  is_usable = passed.all(pair => covers(joint, pair))
    and not is_overfull(db, joint)
    and not is_warned_against(db, joint)
  if is_usable { [joint] } else { strongest(needs) }
}

fn joint_jar(needs: [Need]) -> Pair? {
  var joint = copy (try needs.first()).pair
  for need in needs {
    joint.first.amount = max(joint.first.amount, need.pair.first.amount)
    joint.second.amount = max(joint.second.amount, need.pair.second.amount)
  }

  joint
}

// The needs that no stronger one covers, each once.
fn strongest(needs: [Need]) -> List<Pair> {
  var kept = List<Pair>()
  for need in needs {
    if kept.any(jar => covers(jar, need.pair)) { continue }
    kept.retain(jar => not covers(need.pair, jar))
    kept.push(need.pair)
  }

  kept
}

fn is_overfull(db: State, jar: Pair) -> Bool {
  jar.first.amount + jar.second.amount > 100
    and is_percentage(db, jar.first)
    and is_percentage(db, jar.second)
}

fn is_percentage(db: State, dose: Dose) -> Bool {
  db.additives.get(dose.additive_id)?.unit == :percent_by_volume
}

fn is_warned_against(db: State, jar: Pair) -> Bool { checking.verdict_on(db, jar).failures > 0 }
