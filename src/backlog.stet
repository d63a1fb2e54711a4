// The untested list, of the pairs that saved mixes are waiting on. This file keeps its name, since
// that's part of its call's address.
part untested_claims

import extra/data_table { Query, ServerPage, Sort }
import extra/text_order
import server/backend { User }
import ../share/materials { pair_text }
import ../share/pairs { Dose, Pair }
import ./checking
import ./jars { Jar, is_in_catalog, jar_for }
import ./state { SavedMix, State }
import ./validity { is_valid }

// `size` counts the jars before any search or filter.
pub data UntestedList { size: Int, page: ServerPage<Jar> }

// One member's mixes can need 19,000 jars, so only a page of them is ever made and sent.
export query list(_: User, db: State, query: Query) -> UntestedList {
  claim if is_valid(db) { succeeds and result.size == all_untested(db).size }
  claim if is_valid(db) {
    succeeds and every jar in result.page.rows { all_untested(db).has((jar.pair(), jar.mixes)) }
  }

  // Whatever the search, filter and sort, each page is the next stretch of one list of the matches.
  // That list is made without the page's number or size.
  spec matches =
    places_that_match(db, all_untested(db), query.filter_values("fluid"), query.search_words())
  spec listed = sorted_places(db, all_untested(db), matches, query.order(""))
  claim if is_valid(db) { succeeds and result.page.total == matches.size }
  claim if is_valid(db) and query.offset() < matches.size {
    succeeds
      and result.page.rows.size == min(query.limit(), matches.size - query.offset())
      and every i, jar in result.page.rows {
        (jar.pair(), jar.mixes) == all_untested(db)[listed[query.offset() + i]]
      }
  }

  untested = all_untested(db)
  places = sorted_places(db, untested, matching_places(db, untested, query), query.order(""))
  start = min(query.offset(), places.size)
  shown = places[start..min(start + query.limit(), places.size)]
  rows = shown.map(at => jar_for(db, untested[at].0, untested[at].1))
  UntestedList { size: untested.size, page: ServerPage { rows, total: places.size, query } }
}

// An untested pair, and the names of the mixes that have it.
type UntestedPair = (Pair, List<Text>)

// Those that the most mixes have come first, and then those of the oldest mixes.
fn all_untested(db: State) -> List<UntestedPair> {
  claim if is_valid(db) { lists_every_untested_pair(db, result) }
  claim if is_valid(db) {
    every entry in result { is_waited_on(db, entry.0) and is_in_catalog(db, entry.0) }
  }

  var untested = mixes_by_pair(db).into_list()
  untested.sort_by(entry => -entry.1.size)
  untested
}

fn matching_places(db: State, untested: [UntestedPair], query: Query) -> List<Int> {
  claim if every entry in untested { is_in_catalog(db, entry.0) } { succeeds }
  claim if query.search_words().is_empty() { succeeds }
  claim if succeeds {
    result == places_that_match(db, untested, query.filter_values("fluid"), query.search_words())
  }

  (fluid_ids, words) = (query.filter_values("fluid"), query.search_words())
  var places = List<Int>()
  for at, (pair, mixes) in untested {
    invariant places == range_list(0, at).filter(i => is_match(db, untested[i], fluid_ids, words))

    if not fluid_ids.is_empty() and not fluid_ids.has(pair.fluid_id) { continue }
    if words.is_empty() or jar_for(db, pair, mixes).has_words(words) { places.push(at) }
  }

  places
}

fn sorted_places(db: State, untested: [UntestedPair], unsorted: [Int], order: Sort) -> List<Int> {
  // `list` and its claims both use this, so only these would notice a slip here.
  claim is_permutation(result, unsorted)
  claim if order.field == "" { result == unsorted }

  var places = unsorted.list()
  if order.field is not "additives" | "fluid" | "mixes" { return places }
  text_order.sort_by(edit places, at => sorting_text(db, untested[at], order.field))
  prove is_permutation(places, unsorted)  // This saves the proof a long search.
  if order.is_descending { places.reverse() }
  places
}

fn sorting_text(db: State, entry: UntestedPair, field: Str) -> Text {
  (pair, mixes) = entry
  match field {
    "additives" => pair_text(additive_name(db, pair.first), additive_name(db, pair.second))
    "fluid" => fluid_name(db, pair)
    else => mixes.join(" ")
  }
}

fn additive_name(db: State, dose: Dose) -> Text {
  db.additives.get(dose.additive_id)?.name else panic("what a mix uses stays in the catalog")
}

fn fluid_name(db: State, pair: Pair) -> Text {
  db.fluids.get(pair.fluid_id)?.name else panic("what a mix uses stays in the catalog")
}

fn mixes_by_pair(db: State) -> Map<Pair, List<Text>> {
  claim if is_valid(db) {
    every row in db.mixes.entries() { has_noted(db, result, row.1) }
  }

  claim if is_valid(db) {
    every pair, _ in result { is_waited_on(db, pair) }
  }

  var waiting = Map<Pair, List<Text>>()
  mixes = db.mixes.all().values()
  for done, saved in mixes {
    invariant if is_valid(db) {
      every i in 0..done { has_noted(db, waiting, mixes[i]) }
    }

    note_untested(edit waiting, db, saved)
  }

  waiting
}

fn note_untested(edit waiting: Map<Pair, List<Text>>, db: State, saved: SavedMix) {
  claim every pair: Pair {
    every name: Text {
      if is_noted(old waiting, pair, name) { is_noted(waiting, pair, name) }
    }
  }

  claim if saved.mix.has_each_additive_once() { has_noted(db, waiting, saved) }
  claim if saved.mix.has_each_additive_once() {
    every pair, _ in waiting {
      (old waiting).has(pair) or waits_on(db, saved, pair) or waits_on(db, saved, pair.swapped())
    }
  }

  cells = checking.cells_for(db, saved.mix)
  for done, cell in cells {
    invariant every i in 0..done {
      if cells[i].verdict.mark == :untested {
        is_noted(waiting, cells[i].pair.in_order(), saved.name)
      }
    }

    invariant if saved.mix.has_each_additive_once() {
      every pair, _ in waiting {
        (old waiting).has(pair) or waits_on(db, saved, pair) or waits_on(db, saved, pair.swapped())
      }
    }

    if cell.verdict.mark == :untested {
      waiting.get_or_insert(cell.pair.in_order(), []).push(saved.name)
    }
  }
}
