// What the claims in backlog.stet mean.
part of backlog

import ./mix_claims { waits_on }

spec fn is_waited_on(db: State, pair: Pair) -> Bool {
  any row in db.mixes.entries() {
    waits_on(db, row.1, pair) or waits_on(db, row.1, pair.swapped())
  }
}

spec fn lists_every_untested_pair(db: State, untested: [UntestedPair]) -> Bool {
  every row in db.mixes.entries() {
    every pair: Pair {
      if waits_on(db, row.1, pair) {
        any entry in untested {
          (entry.0 == pair or entry.0 == pair.swapped()) and entry.1.has(row.1.name)
        }
      }
    }
  }
}

// With no base fluid chosen and no words, every pair is a match.
spec fn is_match(db: State, entry: UntestedPair, fluid_ids: [Text], words: [Text]) -> Bool {
  (fluid_ids.is_empty() or fluid_ids.has(entry.0.fluid_id))
    and (words.is_empty() or (jar_for(db, entry.0, entry.1).has_words(words) catch _ { false }))
}

spec fn places_that_match(
  db: State,
  untested: [UntestedPair],
  fluid_ids: [Text],
  words: [Text],
) -> [Int] {
  range_list(0, untested.size).filter(at => is_match(db, untested[at], fluid_ids, words))
}

spec fn is_noted(waiting: Map<Pair, List<Text>>, pair: Pair, name: Text) -> Bool {
  waiting.get(pair) is some(names) and names.has(name)
}

spec fn has_noted(db: State, waiting: Map<Pair, List<Text>>, saved: SavedMix) -> Bool {
  every pair: Pair {
    if waits_on(db, saved, pair) { is_noted(waiting, pair.in_order(), saved.name) }
  }
}
