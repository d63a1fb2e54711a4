// Every test on record, a page at a time, for the Tests screen. This file keeps its name, since
// that's part of its call's address.
import text_search
import extra/data_table { Query, ServerPage }
import extra/text_order
import server/backend { User }
import ./bench { Report }
import ./state { State }

export query page(user: User, db: State, query: Query) -> ServerPage<Report> {
  var found = db.tests.all().keys().map(number => bench.report(db, user, number))
  keep_matches(edit found, query)
  order = query.order("-number")
  match order.field {
    "tested_on" => found.sort_by(report => report.tested_on)
    "fluid" => text_order.sort_by(edit found, report => report.fluid.name)
    "author" => text_order.sort_by(edit found, report => report.author)
    else => {}  // They're already in order of number.
  }

  if order.is_descending { found.reverse() }
  query.page_of(found)
}

fn keep_matches(edit reports: List<Report>, query: Query) {
  (fluid_ids, results) = (query.filter_values("fluid"), query.filter_values("result"))
  if not fluid_ids.is_empty() { reports.retain(report => fluid_ids.has(report.fluid.id)) }
  if not results.is_empty() { reports.retain(report => results.has(result_of(report))) }
  words = query.search_words()
  if not words.is_empty() { reports.retain(report => has_words(report, words)) }
}

fn result_of(report: Report) -> Text {
  if report.retirement is none { report.outcome.name } else { "retired" }
}

fn has_words(report: Report, words: [Text]) -> Bool {
  Report { number, first, second, fluid, author, notes, .. } = report
  searched = text_search.fold(
    "{number} {first.additive.name} {second.additive.name} {fluid.name} {author} {notes}"
  )
  words.all(word => searched.contains(word))
}
