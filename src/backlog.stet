// The untested pairs that saved mixes are waiting on.
part backlog_claims

import server/backend { User }
import ../share/materials { Fluid, Portion }
import ../share/pairs { Pair }
import ./catalog
import ./checking
import ./state { Mix, State }
import ./validity { is_valid }

// One jar to mix, and the names of the saved mixes that have just that pair in just those amounts.
pub data Jar { fluid: Fluid, first: Portion, second: Portion, mixes: List<Text> }

// The jars that the most mixes need come first, and then those of the oldest mixes.
export query list(_: User, db: State) -> List<Jar> {
  claim if is_valid(db) { succeeds and lists_every_untested_pair(db, result) }
  claim if is_valid(db) {
    succeeds and every jar in result { is_needed(db, jar.pair()) }
  }

  waiting = untested_pairs(db)
  var jars = List<Jar>()
  for pair, mixes in waiting {
    invariant every jar in jars { waiting.has(jar.pair()) }

    jars.push(jar_for(db, pair, mixes))
  }

  prove every pair, names in waiting {
    any jar in jars { jar.pair() == pair and jar.mixes == names }
  }

  prove if is_valid(db) { lists_every_untested_pair(db, jars) }
  jars.sorted_by(jar => -jar.mixes.size)
}

fn jar_for(db: State, pair: Pair, mixes: [Text]) -> Jar {
  claim if is_valid(db) and is_needed(db, pair) { succeeds }
  claim if succeeds { result.pair() == pair and result.mixes == mixes }

  Jar {
    fluid: catalog.fluid(db, pair.fluid_id),
    first: catalog.portion(db, pair.first),
    second: catalog.portion(db, pair.second),
    mixes,
  }
}

fn untested_pairs(db: State) -> Map<Pair, List<Text>> {
  claim if is_valid(db) {
    every row in db.mixes.entries() { has_noted(db, result, row.1) }
  }

  claim if is_valid(db) {
    every pair, _ in result { is_needed(db, pair) }
  }

  var waiting = Map<Pair, List<Text>>()
  mixes = db.mixes.all().values()
  for done, saved in mixes {
    invariant if is_valid(db) {
      every i in 0..done { has_noted(db, waiting, mixes[i]) }
    }

    note_untested(edit waiting, db, saved)
  }

  waiting
}

fn note_untested(edit waiting: Map<Pair, List<Text>>, db: State, mix: Mix) {
  claim every pair: Pair {
    every name: Text {
      if is_noted(old waiting, pair, name) { is_noted(waiting, pair, name) }
    }
  }

  claim if mix.plan.has_each_additive_once() { has_noted(db, waiting, mix) }
  claim if mix.plan.has_each_additive_once() {
    every pair, _ in waiting {
      (old waiting).has(pair) or waits_on(db, mix, pair) or waits_on(db, mix, pair.swapped())
    }
  }

  cells = checking.cells_for(db, mix.plan)
  for done, cell in cells {
    invariant every i in 0..done {
      if cells[i].verdict.mark == :untested { is_noted(waiting, in_order(cells[i].pair), mix.name) }
    }

    invariant if mix.plan.has_each_additive_once() {
      every pair, _ in waiting {
        (old waiting).has(pair) or waits_on(db, mix, pair) or waits_on(db, mix, pair.swapped())
      }
    }

    if cell.verdict.mark == :untested {
      waiting.get_or_insert(in_order(cell.pair), []).push(mix.name)
    }
  }
}

fn in_order(pair: Pair) -> Pair {
  if pair.first.additive_id <= pair.second.additive_id { pair } else { pair.swapped() }
}
