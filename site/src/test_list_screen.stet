// The Tests screen, which lists every test, including those that are retired.
import icons { Icon }
import locale
import extra/data_table { Column, DataTable, FilterOption }
import ../../share/materials { Fluid, measures_of, names_of }
import ../../src/account
import ../../src/bench { Report }
import ../../src/bench_log
import ../../src/catalog
import ./layout { Shell }
import ./mark_badges { OutcomeBadge }
import ./paged_lists { fluid_options, query_of }

view TestListScreen(
  edit search: Text = "",
  edit filter: Text = "",
  edit sort: Text = "",
  edit page: Int = 1,
  edit page_size: Int = 25,
) at "/tests" in Shell {
  live found =
    await Server.bench_log.page(query_of(@search, @filter, @page, @page_size, sort: @sort))
  live stock = await Server.catalog.list()
  live me = await Server.account.me()
  live query = query_of(@search, @filter, @page, @page_size, sort: @sort)
  live columns = test_columns(@stock.fluids)
  live table = data_table.table(
    @found.rows,
    report => "{report.number}",
    @columns,
    @query,
    default_sort: "-number",
    server_total: @found.total,
    is_loading: @found.query != @query,
    on.query: (@search, @filter, @sort, @page, @page_size) = value.parts(),
  )

  <title>"Bench tests"</title>
  <header>
    <hgroup>
      <h1>"Bench tests"</h1>
      <p>"Every jar that the crew has mixed. Nothing here is ever edited or deleted."</p>
    </hgroup>
    if @me.is_engineer {
      <a class="button primary" href="/tests/new"><Icon name={icons.plus}/>"Record a test"</a>
    }
  </header>
  <DataTable
    table={@table}
    label="Bench tests"
    empty="No tests have been recorded yet."
    cell={TestCell}
  />
}

fn test_columns(fluids: [Fluid]) -> List<Column> {
  results = [
    FilterOption { value: "pass", label: "Pass" },
    FilterOption { value: "failure", label: "Failure" },
    FilterOption { value: "retired", label: "Retired" },
  ]

  [
    data_table.column("pair", "Additives", sortable: false, cell_class: "wrap"),
    data_table.column(
      "result",
      "Result",
      sortable: false,
      options: results,
      cell_class: "card-top",
    ),
    data_table.column("amounts", "Amounts", sortable: false),
    data_table.column("fluid", "Base fluid", options: fluid_options(fluids)),
    data_table.column("tested_on", "Tested on"),
    data_table.column("author", "By"),
    data_table.column("number", "Test", numeric: true),
  ]
}

view TestCell(report: Report, field: Text) {
  match field {
    "pair" => <a class="row-link" href="/tests/{report.number}">
      {names_of(report.first.additive, report.second.additive)}
    </a>
    "result" => <OutcomeBadge outcome={report.outcome} is_retired={report.retirement is not none}/>
    "amounts" => "{measures_of(report.first, report.second)}"
    "fluid" => "{report.fluid.name}"
    "tested_on" => "{locale.date(report.tested_on)}"
    "author" => "{report.author}"
    else => "{report.number}"
  }
}
