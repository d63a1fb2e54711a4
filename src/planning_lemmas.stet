// Steps toward the claims in planning.stet.
part of planning

import ./mix_claims { has_failure, has_pass, waits_on }
import ./planning_claims { is_true_jar, may_serve, serves_every_need, would_cover }
import ./validity { is_valid }

spec fn is_need_of(db: State, saved: SavedMix, pair: Pair) -> Bool {
  pair.first.additive_id < pair.second.additive_id
    and (saved.mix.has_pair(pair) or saved.mix.has_pair(pair.swapped()))
    and not has_pass(db, pair, since: none)
    and not has_failure(db, pair)
}

spec fn is_saved_pair(db: State, saved: SavedMix, pair: Pair) -> Bool {
  pair.first.additive_id < pair.second.additive_id
    and (saved.mix.has_pair(pair) or saved.mix.has_pair(pair.swapped()))
    and any row in db.mixes.entries() { identical(row.1, saved) }
}

spec fn is_true_need(db: State, need: Need) -> Bool {
  any row in db.mixes.entries() { row.1.name == need.mix and is_need_of(db, row.1, need.pair) }
}

spec fn are_true_needs(db: State, key: GroupKey, needs: [Need]) -> Bool {
  every need in needs { group_key(need.pair) == key and is_true_need(db, need) }
}

spec fn is_true_group(db: State, key: GroupKey, group: Group) -> Bool {
  are_true_needs(db, key, group.needs) and every taking in group.takings {
    group_key(taking.jar) == key and db.takings.entries().map(row => row.1).has(taking)
  }
}

spec fn are_true_groups(db: State, groups: Map<GroupKey, Group>) -> Bool {
  every key, group in groups { is_true_group(db, key, group) }
}

spec fn is_gathered(groups: Map<GroupKey, Group>, need: Need) -> Bool {
  groups.get(group_key(need.pair)) is some(group) and group.needs.has(need)
}

spec fn has_needs_of(db: State, groups: Map<GroupKey, Group>, saved: SavedMix) -> Bool {
  every pair: Pair {
    if is_need_of(db, saved, pair) { is_gathered(groups, Need { pair, mix: saved.name }) }
  }
}

spec fn is_served(jars: [PlannedJar], need: Need) -> Bool {
  any jar in jars {
    would_cover(jar.pair, need.pair) and jar.mixes().has(need.mix)
  }
}

spec fn serves_pairs_in_order(db: State, jars: [PlannedJar]) -> Bool {
  every row in db.mixes.entries() {
    every pair: Pair {
      if is_need_of(db, row.1, pair) { is_served(jars, Need { pair, mix: row.1.name }) }
    }
  }
}

spec fn is_sound(db: State, jar: PlannedJar) -> Bool {
  are_true_needs(db, group_key(jar.pair), jar.needs)
    and (jar.needs.is_empty() or not has_failure(db, jar.pair))
    and if jar.taking is some(taking) {
      db.takings.entries().map(row => row.1).has(taking) and jar.pair == taking.jar
    } else {
      any need in jar.needs { covers(jar.pair, need.pair) }
    }
}

proof fn order_makes_no_difference(db: State, pair: Pair) {
  claim has_failure(db, pair.swapped()) == has_failure(db, pair)
  claim has_pass(db, pair.swapped(), since: none) == has_pass(db, pair, since: none)
}

proof fn covering_a_need_serves_its_mix(db: State, jar: Pair, need: Need) {
  require is_true_need(db, need) and not has_failure(db, jar)
  require group_key(jar) == group_key(need.pair) and covers(jar, need.pair)

  claim may_serve(db, jar, need.mix)

  order_makes_no_difference(db, need.pair)
  prove would_cover(jar, need.pair) and would_cover(jar, need.pair.swapped())
}

proof fn a_sound_jar_is_true(db: State, jar: PlannedJar) {
  require is_sound(db, jar)

  claim is_true_jar(db, jar)

  prove every need in jar.needs {
    if covers(jar.pair, need.pair) { may_serve(db, jar.pair, need.mix) }
  } by {
    if covers(jar.pair, need.pair) { covering_a_need_serves_its_mix(db, jar.pair, need) }
  }
}

proof fn serving_pairs_in_order_is_enough(db: State, jars: [PlannedJar]) {
  require is_valid(db) and serves_pairs_in_order(db, jars)

  claim serves_every_need(db, jars)

  prove every row in db.mixes.entries() {
    every pair: Pair {
      if waits_on(db, row.1, pair) { is_served(jars, Need { pair, mix: row.1.name }) }
    }
  } by {
    order_makes_no_difference(db, pair)
    if waits_on(db, row.1, pair) {
      prove is_need_of(db, row.1, pair.in_order())
      prove is_served(jars, Need { pair: pair.in_order(), mix: row.1.name })
    }
  }
}

proof fn a_sound_jar_serves_what_it_covers(db: State, jars: [PlannedJar], need: Need) {
  require every jar in jars { is_sound(db, jar) }
  require any jar in jars { jar.needs.has(need) and covers(jar.pair, need.pair) }

  claim is_served(jars, need)

  prove every jar in jars {
    if jar.needs.has(need) and covers(jar.pair, need.pair) {
      would_cover(jar.pair, need.pair) and jar.mixes().has(need.mix)
    }
  }
}
