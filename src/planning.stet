// Which jars to mix, so that a few tests answer for all the untested pairs of the saved mixes.
// planning_claims.stet has what's proved about them.
part planning_lemmas

import ../share/pairs { Pair }
import ./catalog
import ./checking
import ./state { SavedMix, State, Taking }

// An untested pair, and the name of the saved mix that has it.
data Need { pair: Pair, mix: Text }

// What the saved mixes and the takers have of two additives in one base fluid. Each pair is
// `in_order`, so two of them can be compared by their amounts alone.
data Group { needs: List<Need> = [], passed: List<Pair> = [], takings: List<Taking> = [] }

type GroupKey = (Text, Text, Text)

fn group_key(pair: Pair) -> GroupKey {
  (pair.fluid_id, pair.first.additive_id, pair.second.additive_id)
}

fn covers(jar: Pair, need: Pair) -> Bool {
  need.first.amount <= jar.first.amount and need.second.amount <= jar.second.amount
}

// A jar serves those of `needs` that it covers. A group's jars share that list, since one each
// could take the square of the memory.
pub type PlannedJar {
  pub readonly pair: Pair,
  pub readonly taking: Taking?,
  needs: Frozen<List<Need>>,
}

// The oldest mix is first.
pub fn PlannedJar.mixes(self) -> List<Text> {
  @needs.filter(need => covers(@pair, need.pair)).map(need => need.mix)
}

pub fn PlannedJar.mix_count(self) -> Size {
  claim result == @mixes().size

  @needs.count(need => covers(@pair, need.pair))
}

pub fn all_jars(db: State) -> List<PlannedJar> {
  claim if is_valid(db) { serves_every_need(db, result) }
  claim if is_valid(db) {
    every jar in result { is_true_jar(db, jar) }
  }

  jars = jars_in(db, only: none)
  proof if is_valid(db) { serving_pairs_in_order_is_enough(db, jars) }
  jars
}

// Whether this jar is on the plan, and free. Other changes wait while a jar is being taken, so this
// plans just the jar's own group.
pub fn offers(db: State, jar: Pair) -> Bool {
  claim if is_valid(db) and result {
    any name: Text { may_serve(db, jar, name) }
  }

  jars_in(db, only: group_key(jar)).any(it => it.taking is none and it.pair == jar)
}

fn jars_in(db: State, only: GroupKey? = none) -> List<PlannedJar> {
  claim if is_valid(db) {
    every jar in result { is_true_jar(db, jar) }
  }

  claim if is_valid(db) and only is none { serves_pairs_in_order(db, result) }

  groups = groups_in(db, only)
  var jars = List<PlannedJar>()
  for _, group in groups {
    invariant if is_valid(db) {
      every jar in jars { is_true_jar(db, jar) }
    }

    invariant if is_valid(db) {
      every done, earlier in groups {
        _rest.has(done) or every need in earlier.needs { is_served(jars, need) }
      }
    }

    jars.append(jars_for(db, group))
  }

  jars
}

fn is_in(pair: Pair, only: GroupKey?) -> Bool { only is none or only == group_key(pair) }

fn groups_in(db: State, only: GroupKey?) -> Map<GroupKey, Group> {
  claim if is_valid(db) { are_true_groups(db, result) }
  claim if is_valid(db) and only is none {
    every row in db.mixes.entries() { has_needs_of(db, result, row.1) }
  }

  var groups = Map<GroupKey, Group>()
  for taking in db.takings.all().values() {
    invariant are_true_groups(db, groups)

    if is_in(taking.jar, only) {
      groups.get_or_insert(group_key(taking.jar), Group {}).takings.push(taking)
    }
  }

  mixes = db.mixes.all().values()
  for done, saved in mixes {
    invariant if is_valid(db) { are_true_groups(db, groups) }
    invariant if is_valid(db) and only is none {
      every i in 0..done { has_needs_of(db, groups, mixes[i]) }
    }

    add_mix(edit groups, db, saved, only)
  }

  groups
}

fn add_mix(edit groups: Map<GroupKey, Group>, db: State, saved: SavedMix, only: GroupKey?) {
  spec is_saved = saved.mix.has_each_additive_once()
    and any row in db.mixes.entries() { identical(row.1, saved) }
  claim if is_saved and are_true_groups(db, old groups) { are_true_groups(db, groups) }
  claim every need: Need {
    if is_gathered(old groups, need) { is_gathered(groups, need) }
  }

  claim if only is none { has_needs_of(db, groups, saved) }

  pairs = saved.mix.pairs().map(it => it.in_order())
  for done, pair in pairs {
    invariant if is_saved and are_true_groups(db, old groups) { are_true_groups(db, groups) }
    invariant every need: Need {
      if is_gathered(old groups, need) { is_gathered(groups, need) }
    }

    invariant every i in 0..done {
      if only is none and is_need_of(db, saved, pairs[i]) {
        is_gathered(groups, Need { pair: pairs[i], mix: saved.name })
      }
    }

    if is_in(pair, only) { add_pair(edit groups, db, pair, saved) }
  }
}

fn add_pair(edit groups: Map<GroupKey, Group>, db: State, pair: Pair, saved: SavedMix) {
  spec added = Need { pair, mix: saved.name }
  claim if is_need_of(db, saved, pair) { is_gathered(groups, added) }
  claim every need: Need {
    if is_gathered(old groups, need) { is_gathered(groups, need) }
  }

  claim if are_true_groups(db, old groups) and is_saved_pair(db, saved, pair) {
    are_true_groups(db, groups)
  }

  match checking.verdict_on(db, pair).mark {
    :untested =>
      groups.get_or_insert(group_key(pair), Group {}).needs.push(Need { pair, mix: saved.name })
    :passed => groups.get_or_insert(group_key(pair), Group {}).passed.push(pair)
    :failed | :disputed => {}
  }
}

// ## One group's jars

fn jars_for(db: State, group: Group) -> List<PlannedJar> {
  spec is_true = any key: GroupKey { is_true_group(db, key, group) }
  claim if is_true {
    every jar in result { is_true_jar(db, jar) }
  }

  claim if is_true {
    every need in group.needs { is_served(result, need) }
  }

  needs = Frozen.of(group.needs)
  taken = group.takings.map(taking => taken_jar(db, taking, needs))

  // The needs that a taken jar serves leave the group.
  serving = taken.filter(jar => jar.mix_count() > 0)
  left = Frozen.of(group.needs.filter(need => not serving.any(jar => covers(jar.pair, need.pair))))
  free =
    free_jars(db, left, group.passed).map(pair => PlannedJar { pair, taking: none, needs: left })
  proof if is_true {
    prove every jar in taken + free { is_sound(db, jar) }
    prove every jar in taken + free { is_true_jar(db, jar) } by { a_sound_jar_is_true(db, jar) }
    prove every need in group.needs { is_served(taken + free, need) } by {
      a_sound_jar_serves_what_it_covers(db, taken + free, need)
    }
  }

  taken + free
}

// A pass would be disputed if a failure counts against its jar, so such a jar serves nothing.
fn taken_jar(db: State, taking: Taking, needs: Frozen<List<Need>>) -> PlannedJar {
  if is_warned_against(db, taking.jar) {
    return PlannedJar { pair: taking.jar, taking, needs: Frozen.of([]) }
  }

  PlannedJar { pair: taking.jar, taking, needs }
}

fn free_jars(db: State, needs: [Need], passed: [Pair]) -> List<Pair> {
  claim every need in needs {
    any jar in result { covers(jar, need.pair) }
  }

  claim every jar in result {
    any need in needs {
      group_key(jar) == group_key(need.pair) and covers(jar, need.pair)
    }
  }

  claim if every need in needs { is_true_need(db, need) } {
    every jar in result { not has_failure(db, jar) }
  }

  joint = joint_jar(needs) else return []

  // If the joint jar failed, that would count against a passed pair that it doesn't cover.
  is_usable = passed.all(pair => covers(joint, pair))
    and catalog.overfull_total(db, [joint.first, joint.second]) is none
    and not is_warned_against(db, joint)
  if is_usable { [joint] } else { strongest(needs) }
}

fn joint_jar(needs: [Need]) -> Pair? {
  claim if result is some(jar) {
    needs.size > 0
      and group_key(jar) == group_key(needs[0].pair)
      and every need in needs { covers(jar, need.pair) }
  } else {
    needs.is_empty()
  }

  var joint = copy (try needs.first()).pair
  for need in needs {
    joint.first.amount = max(joint.first.amount, need.pair.first.amount)
    joint.second.amount = max(joint.second.amount, need.pair.second.amount)
  }

  joint
}

// The needs that no stronger one covers, each once.
fn strongest(needs: [Need]) -> List<Pair> {
  claim every need in needs {
    any jar in result { covers(jar, need.pair) }
  }

  claim every jar in result {
    any need in needs { need.pair == jar }
  }

  var kept = List<Pair>()
  for done, need in needs {
    invariant every i in 0..done {
      any jar in kept { covers(jar, needs[i].pair) }
    }

    if kept.any(jar => covers(jar, need.pair)) { continue }
    kept.retain(jar => not covers(need.pair, jar))
    kept.push(need.pair)
  }

  kept
}

fn is_warned_against(db: State, jar: Pair) -> Bool { checking.verdict_on(db, jar).failures > 0 }
