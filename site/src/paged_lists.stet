// What the Untested, Bench and Tests screens share, since the server sends each a page at a time.
import extra/data_table { FilterOption, Query }
import ../../share/materials { Fluid }

// Each screen calls this twice, for its call and for its table. An awaited call is made before the
// screen is drawn, so it can use the screen's parameters, but not a live value made from them.
pub fn query_of(search: Str, filter: Str, page: Int, page_size: Int, sort: Str = "") -> Query {
  Query { search, filter, sort, page, page_size }
}

pub fn fluid_options(fluids: [Fluid]) -> List<FilterOption> {
  fluids.map(it => FilterOption { value: it.id, label: it.name })
}
