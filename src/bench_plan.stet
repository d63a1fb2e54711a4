// The bench plan as people see it: in order, and a page at a time.
import extra/data_table { Query, ServerPage }
import server/backend { User }
import ../share/pairs { Pair }
import ./access
import ./backlog { Jar }
import ./catalog
import ./planning { PlannedJar }
import ./state { State }
import ./takings { Taking }

// A jar with no mixes is a taken one that's no longer needed.
pub data ListedJar { jar: Jar, taking: Taking?, is_mine: Bool, may_take: Bool, may_release: Bool }

// `size` counts the jars before any search or filter.
pub data BenchPlan { size: Int, page: ServerPage<ListedJar> }

// The jars are planned before the query is looked at, so it can't change one.
export query list(user: User, db: State, query: Query) -> BenchPlan {
  (jars, names) = (planning.all_jars(db), NameOrder.of(db))
  (fluid_ids, words) = (query.filter_values("fluid"), query.search_words())
  only_mine = query.filter_value("mine") != ""
  var matches = jars.filter(it => {
    (fluid_ids.is_empty() or fluid_ids.has(it.pair.fluid_id))
      and (not only_mine or is_mine(user, it))
      and (words.is_empty() or backlog.has_words(shown(db, names, it), words))
  })

  matches.sort_by(it => names.place_of(it))
  page = query.page_of(matches)
  rows = page.rows.map(it => listed(db, user, names, it))
  BenchPlan { size: jars.size, page: ServerPage { rows, total: page.total, query } }
}

fn is_mine(user: User, planned: PlannedJar) -> Bool {
  planned.taking is some(taking) and access.is_taker(user, taking)
}

fn listed(db: State, user: User, names: NameOrder, planned: PlannedJar) -> ListedJar {
  ListedJar {
    jar: shown(db, names, planned),
    taking: planned.taking.map(it => takings.shown(db, it)),
    is_mine: is_mine(user, planned),
    may_take: planned.taking is none and access.is_engineer(user),
    may_release: planned.taking is some(taking) and access.may_release(user, taking),
  }
}

fn shown(db: State, names: NameOrder, planned: PlannedJar) -> Jar {
  backlog.jar_for(db, names.arrange(planned.pair), planned.mixes())
}

// Where each additive and base fluid comes in the catalog, by its id.
type NameOrder { additives: Map<Text, Int>, fluids: Map<Text, Int> }

fn NameOrder.of(db: State) -> NameOrder {
  stock = catalog.in_order(db)
  var order = NameOrder { additives: Map(), fluids: Map() }
  for at, additive in stock.additives { order.additives[additive.id] = at }
  for at, fluid in stock.fluids { order.fluids[fluid.id] = at }
  order
}

fn rank(ranks: Map<Text, Int>, id: Str) -> Int {
  ranks.get(id) else panic("what a jar uses stays in the catalog")
}

fn NameOrder.arrange(self, pair: Pair) -> Pair {
  is_in_order = rank(@additives, pair.first.additive_id) < rank(@additives, pair.second.additive_id)
  if is_in_order { pair } else { pair.swapped() }
}

fn NameOrder.place_of(self, planned: PlannedJar) -> (Int, Int, Int, Int, Int, Int) {
  Pair { fluid_id, first, second } = @arrange(planned.pair)
  (
    -planned.mix_count(),
    rank(@additives, first.additive_id),
    rank(@additives, second.additive_id),
    rank(@fluids, fluid_id),
    first.amount.units,
    second.amount.units,
  )
}
