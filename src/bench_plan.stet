// The bench plan as people see it: in order, and a page at a time.
part bench_plan_claims

import fields
import extra/data_table { Query, ServerPage }
import server/backend { User }
import ../share/pairs { Pair }
import ./access
import ./catalog
import ./jars { Jar, jar_for }
import ./planning { PlannedJar }
import ./state { State }
import ./takings { Taking }
import ./validity { is_valid }

// A jar with no mixes is a taken one that's no longer needed.
pub data ListedJar { jar: Jar, taking: Taking?, is_mine: Bool, may_take: Bool, may_release: Bool }

pub ListedJar is fields.Fields

// `size` counts the jars before any search or filter.
pub data BenchPlan { size: Int, page: ServerPage<ListedJar> }

// The jars are planned without the query, so it can't change one.
export query list(user: User, db: State, query: Query) -> BenchPlan {
  spec all = planning.all_jars(db)
  claim if succeeds {
    result.size == all.size and every row in result.page.rows {
      any planned in all { shows(row, planned) }
    }
  }

  claim if is_valid(db) and succeeds {
    every row in result.page.rows {
      if row.may_take { is_worth_taking(db, row) }
    }
  }

  // Each page is the next stretch of one list, which is made without the page's number or size.
  claim if succeeds {
    is_page_of(
      result.page,
      matches_in_order(db, user, NameOrder.of(db), all, narrowing_in(query)),
      query,
    ) catch _ {
      false
    }
  }

  (jars, names) = (planning.all_jars(db), NameOrder.of(db))
  matches = matches_in_order(db, user, names, jars, narrowing_in(query))
  page = page_from(db, user, names, matches, query)
  proof if is_valid(db) {
    prove every row in page.rows {
      if row.may_take { is_worth_taking(db, row) }
    } by {
      a_free_jar_is_worth_taking(db, jars, row)
    }
  }

  BenchPlan { size: jars.size, page }
}

data Narrowing { fluid_ids: List<Text>, only_mine: Bool, words: List<Text> }

fn narrowing_in(query: Query) -> Narrowing {
  Narrowing {
    fluid_ids: query.filter_values("fluid"),
    only_mine: query.filter_value("mine") != "",
    words: query.search_words(),
  }
}

fn matches_in_order(
  db: State,
  user: User,
  names: NameOrder,
  jars: [PlannedJar],
  wanted: Narrowing,
) -> List<PlannedJar> {
  claim if succeeds {
    every jar in result {
      any planned in jars { identical(jar, planned) }
    }
  }

  claim if succeeds {
    every jar in jars { result.has(jar) == is_match(db, user, names, jar, wanted) }
  }

  var matches = List<PlannedJar>()
  for done, jar in jars {
    invariant identical(matches, jars[..done].filter(it => is_match(db, user, names, it, wanted)))

    if not wanted.fluid_ids.is_empty() and not wanted.fluid_ids.has(jar.pair.fluid_id) { continue }
    if wanted.only_mine and not is_mine(user, jar) { continue }
    if wanted.words.is_empty() or shown(db, names, jar).has_words(wanted.words) {
      matches.push(jar)
    }
  }

  matches.sort_by(it => names.place_of(it))
  matches
}

fn page_from(
  db: State,
  user: User,
  names: NameOrder,
  matches: [PlannedJar],
  query: Query,
) -> ServerPage<ListedJar> {
  claim if succeeds { is_page_of(result, matches, query) }

  start = min(query.offset(), matches.size)
  rows =
    matches[start..min(start + query.limit(), matches.size)].map(it => listed(db, user, names, it))
  ServerPage { rows, total: matches.size, query }
}

fn is_mine(user: User, planned: PlannedJar) -> Bool {
  planned.taking is some(taking) and access.is_taker(user, taking)
}

fn listed(db: State, user: User, names: NameOrder, planned: PlannedJar) -> ListedJar {
  claim if succeeds { shows(result, planned) }

  ListedJar {
    jar: shown(db, names, planned),
    taking: planned.taking.map(it => takings.shown(db, it)),
    is_mine: is_mine(user, planned),
    may_take: planned.taking is none and access.is_engineer(user),
    may_release: planned.taking is some(taking) and access.may_release(user, taking),
  }
}

fn shown(db: State, names: NameOrder, planned: PlannedJar) -> Jar {
  jar_for(db, names.arrange(planned.pair), planned.mixes())
}

// Where each additive and base fluid comes in the catalog, by its id.
type NameOrder { additives: Map<Text, Int>, fluids: Map<Text, Int> }

fn NameOrder.of(db: State) -> NameOrder {
  stock = catalog.in_order(db)
  var order = NameOrder { additives: Map(), fluids: Map() }
  for at, additive in stock.additives { order.additives[additive.id] = at }
  for at, fluid in stock.fluids { order.fluids[fluid.id] = at }
  order
}

fn rank(ranks: Map<Text, Int>, id: Str) -> Int {
  ranks.get(id) else panic("what a jar uses stays in the catalog")
}

fn NameOrder.arrange(self, pair: Pair) -> Pair {
  is_in_order = rank(@additives, pair.first.additive_id) < rank(@additives, pair.second.additive_id)
  if is_in_order { pair } else { pair.swapped() }
}

fn NameOrder.place_of(self, planned: PlannedJar) -> (Int, Int, Int, Int, Int, Int) {
  Pair { fluid_id, first, second } = @arrange(planned.pair)
  (
    -planned.mix_count(),
    rank(@additives, first.additive_id),
    rank(@additives, second.additive_id),
    rank(@fluids, fluid_id),
    first.amount.units,
    second.amount.units,
  )
}
