// The untested list, of the pairs that saved mixes are waiting on. This file keeps its name, since
// that's part of its call's address.
part untested_claims

import text_search
import extra/data_table { Query, ServerPage, Sort }
import extra/text_order
import server/backend { User }
import ../share/materials { Fluid, Portion }
import ../share/pairs { Dose, Pair }
import ./catalog
import ./checking
import ./state { SavedMix, State }
import ./validity { is_valid }

// One jar to mix, and the names of the saved mixes that have just that pair in just those amounts.
pub data Jar { fluid: Fluid, first: Portion, second: Portion, mixes: List<Text> }

// `size` counts the jars before any search or filter.
pub data UntestedList { size: Int, page: ServerPage<Jar> }

// One member's mixes can need 19,000 jars, so only a page of them is ever made and sent.
export query list(_: User, db: State, query: Query) -> UntestedList {
  claim if is_valid(db) { succeeds and result.size == all_needs(db).size }
  claim if is_valid(db) {
    succeeds and every jar in result.page.rows { all_needs(db).has((jar.pair(), jar.mixes)) }
  }

  // With no search, filter or order chosen, each page is the next stretch of the whole list.
  spec is_plain = query.filter_values("fluid").is_empty()
    and query.search_words().is_empty()
    and query.order("").field == ""
  claim if is_valid(db) and is_plain and query.offset() < all_needs(db).size {
    succeeds
      and result.page.total == all_needs(db).size
      and result.page.rows.size == min(query.limit(), all_needs(db).size - query.offset())
      and every i, jar in result.page.rows {
        (jar.pair(), jar.mixes) == all_needs(db)[query.offset() + i]
      }
  }

  // Whatever the search, filter and sort, each page is the next stretch of one list of the matches.
  // That list is made without the page's number or size.
  spec matches =
    places_that_match(db, all_needs(db), query.filter_values("fluid"), query.search_words())
  spec listed = sorted_places(db, all_needs(db), matches, query.order(""))
  claim if is_valid(db) { succeeds and result.page.total == matches.size }
  claim if is_valid(db) and query.offset() < matches.size {
    succeeds
      and result.page.rows.size == min(query.limit(), matches.size - query.offset())
      and every i, jar in result.page.rows {
        (jar.pair(), jar.mixes) == all_needs(db)[listed[query.offset() + i]]
      }
  }

  needs = all_needs(db)
  places = sorted_places(db, needs, matching_places(db, needs, query), query.order(""))
  start = min(query.offset(), places.size)
  shown = places[start..min(start + query.limit(), places.size)]
  rows = shown.map(at => jar_for(db, needs[at].0, needs[at].1))
  UntestedList { size: needs.size, page: ServerPage { rows, total: places.size, query } }
}

// An untested pair, and the names of the mixes that have it.
type Need = (Pair, List<Text>)

// Those that the most mixes have come first, and then those of the oldest mixes.
fn all_needs(db: State) -> List<Need> {
  claim if is_valid(db) { lists_every_untested_pair(db, result) }
  claim if is_valid(db) {
    every need in result { is_needed(db, need.0) }
  }

  var needs = untested_pairs(db).into_list()
  needs.sort_by(need => -need.1.size)
  needs
}

fn matching_places(db: State, needs: [Need], query: Query) -> List<Int> {
  claim if is_valid(db) and every need in needs { is_needed(db, need.0) } { succeeds }
  claim if query.search_words().is_empty() { succeeds }
  claim if succeeds {
    result == places_that_match(db, needs, query.filter_values("fluid"), query.search_words())
  }

  (fluid_ids, words) = (query.filter_values("fluid"), query.search_words())
  var places = List<Int>()
  for at, (pair, mixes) in needs {
    invariant places == range_list(0, at).filter(i => is_match(db, needs[i], fluid_ids, words))

    if not fluid_ids.is_empty() and not fluid_ids.has(pair.fluid_id) { continue }
    if words.is_empty() or has_words(jar_for(db, pair, mixes), words) { places.push(at) }
  }

  places
}

pub fn has_words(jar: Jar, words: [Text]) -> Bool {
  Jar { fluid, first, second, mixes } = jar
  searched = text_search.fold(
    "{first.additive.name} + {second.additive.name} {first.measure()} {second.measure()} {fluid.name} {mixes.join(" ")}"
  )
  words.all(word => searched.contains(word))
}

fn sorted_places(db: State, needs: [Need], unsorted: [Int], order: Sort) -> List<Int> {
  claim is_permutation(result, unsorted)
  claim if order.field == "" { result == unsorted }

  var places = unsorted.list()
  if order.field is not "additives" | "fluid" | "mixes" { return places }
  text_order.sort_by(edit places, at => sorting_text(db, needs[at], order.field))
  prove is_permutation(places, unsorted)  // This saves the proof a long search.
  if order.is_descending { places.reverse() }
  places
}

fn sorting_text(db: State, need: Need, field: Str) -> Text {
  (pair, mixes) = need
  match field {
    "additives" => "{additive_name(db, pair.first)} + {additive_name(db, pair.second)}"
    "fluid" => fluid_name(db, pair)
    else => mixes.join(" ")
  }
}

fn additive_name(db: State, dose: Dose) -> Text {
  db.additives.get(dose.additive_id)?.name else panic("what a mix uses stays in the catalog")
}

fn fluid_name(db: State, pair: Pair) -> Text {
  db.fluids.get(pair.fluid_id)?.name else panic("what a mix uses stays in the catalog")
}

pub fn jar_for(db: State, pair: Pair, mixes: [Text]) -> Jar {
  claim if is_valid(db) and is_needed(db, pair) { succeeds }
  claim if succeeds { result.pair() == pair and result.mixes == mixes }

  Jar {
    fluid: catalog.fluid(db, pair.fluid_id),
    first: catalog.portion(db, pair.first),
    second: catalog.portion(db, pair.second),
    mixes,
  }
}

fn untested_pairs(db: State) -> Map<Pair, List<Text>> {
  claim if is_valid(db) {
    every row in db.mixes.entries() { has_noted(db, result, row.1) }
  }

  claim if is_valid(db) {
    every pair, _ in result { is_needed(db, pair) }
  }

  var waiting = Map<Pair, List<Text>>()
  mixes = db.mixes.all().values()
  for done, saved in mixes {
    invariant if is_valid(db) {
      every i in 0..done { has_noted(db, waiting, mixes[i]) }
    }

    note_untested(edit waiting, db, saved)
  }

  waiting
}

fn note_untested(edit waiting: Map<Pair, List<Text>>, db: State, saved: SavedMix) {
  claim every pair: Pair {
    every name: Text {
      if is_noted(old waiting, pair, name) { is_noted(waiting, pair, name) }
    }
  }

  claim if saved.mix.has_each_additive_once() { has_noted(db, waiting, saved) }
  claim if saved.mix.has_each_additive_once() {
    every pair, _ in waiting {
      (old waiting).has(pair) or waits_on(db, saved, pair) or waits_on(db, saved, pair.swapped())
    }
  }

  cells = checking.cells_for(db, saved.mix)
  for done, cell in cells {
    invariant every i in 0..done {
      if cells[i].verdict.mark == :untested {
        is_noted(waiting, cells[i].pair.in_order(), saved.name)
      }
    }

    invariant if saved.mix.has_each_additive_once() {
      every pair, _ in waiting {
        (old waiting).has(pair) or waits_on(db, saved, pair) or waits_on(db, saved, pair.swapped())
      }
    }

    if cell.verdict.mark == :untested {
      waiting.get_or_insert(cell.pair.in_order(), []).push(saved.name)
    }
  }
}
