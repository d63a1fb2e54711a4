// What the claims in bench_plan.stet mean.
part of bench_plan

import ./mix_claims { has_failure }
import ./planning_claims { is_true_jar, may_serve }

spec fn shows(row: ListedJar, planned: PlannedJar) -> Bool {
  (row.jar.pair() == planned.pair or row.jar.pair() == planned.pair.swapped())
    and row.jar.mixes == planned.mixes()
    and row.taking?.taken_at == planned.taking?.taken_at
    and (not row.may_take or planned.taking is none)
}

spec fn is_page_of(page: ServerPage<ListedJar>, matches: [PlannedJar], query: Query) -> Bool {
  page.total == matches.size
    and page.rows.size == max(0, min(query.limit(), matches.size - query.offset()))
    and every i, row in page.rows { shows(row, matches[query.offset() + i]) }
}

spec fn is_worth_taking(db: State, row: ListedJar) -> Bool {
  row.jar.mixes.size > 0 and not has_failure(db, row.jar.pair())
}

spec fn is_match(
  db: State,
  user: User,
  names: NameOrder,
  jar: PlannedJar,
  wanted: Narrowing,
) -> Bool {
  (wanted.fluid_ids.is_empty() or wanted.fluid_ids.has(jar.pair.fluid_id))
    and (not wanted.only_mine or jar.taking?.taker_id == user.id)
    and (wanted.words.is_empty()
      or (shown(db, names, jar).has_words(wanted.words) catch _ { false }))
}

proof fn a_free_jar_is_worth_taking(db: State, jars: [PlannedJar], row: ListedJar) {
  require every jar in jars { is_true_jar(db, jar) }
  require any jar in jars { shows(row, jar) }

  claim if row.may_take { is_worth_taking(db, row) }

  prove every jar in jars {
    if jar.taking is none { may_serve(db, jar.pair, jar.mixes()[0]) }
  }

  prove has_failure(db, row.jar.pair().swapped()) == has_failure(db, row.jar.pair())
}
