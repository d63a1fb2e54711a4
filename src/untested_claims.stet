// What the claims in backlog.stet mean.
part of backlog

import ./mix_claims { waits_on }

pub spec fn Jar.pair(self) -> Pair {
  Pair { fluid_id: @fluid.id, first: @first.dose(), second: @second.dose() }
}

spec fn is_needed(db: State, pair: Pair) -> Bool {
  any row in db.mixes.entries() {
    waits_on(db, row.1, pair) or waits_on(db, row.1, pair.swapped())
  }
}

spec fn lists_every_untested_pair(db: State, needs: [Need]) -> Bool {
  every row in db.mixes.entries() {
    every pair: Pair {
      if waits_on(db, row.1, pair) {
        any need in needs {
          (need.0 == pair or need.0 == pair.swapped()) and need.1.has(row.1.name)
        }
      }
    }
  }
}

// With no base fluid chosen and no words, every need is a match.
spec fn is_match(db: State, need: Need, fluid_ids: [Text], words: [Text]) -> Bool {
  (fluid_ids.is_empty() or fluid_ids.has(need.0.fluid_id))
    and (words.is_empty() or (has_words(jar_for(db, need.0, need.1), words) catch _ { false }))
}

spec fn places_that_match(db: State, needs: [Need], fluid_ids: [Text], words: [Text]) -> [Int] {
  range_list(0, needs.size).filter(at => is_match(db, needs[at], fluid_ids, words))
}

spec fn is_noted(waiting: Map<Pair, List<Text>>, pair: Pair, name: Text) -> Bool {
  waiting.get(pair) is some(names) and names.has(name)
}

spec fn has_noted(db: State, waiting: Map<Pair, List<Text>>, saved: SavedMix) -> Bool {
  every pair: Pair {
    if waits_on(db, saved, pair) { is_noted(waiting, pair.in_order(), saved.name) }
  }
}
