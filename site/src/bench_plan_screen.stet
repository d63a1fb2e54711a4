// The jars to mix next.
import fields
import router
import extra/data_table { DataTable, FilterOption, Query }
import ../../src/account
import ../../src/backlog { Jar }
import ../../src/bench_plan { ListedJar }
import ../../src/catalog
import ./lab_barrel { to_measure }
import ./layout { Shell }
import ./sketch { Sketch }

data PlanRow {
  id: Text,
  additives: Text,
  amounts: Text,
  measure: Text,
  fluid: Text,
  mixes: Text,
}

PlanRow is fields.Fields

fn plan_row(listed: ListedJar) -> PlanRow {
  Jar { fluid, first, second, mixes } = listed.jar
  PlanRow {
    id: "{Sketch.from_doses(fluid.id, [first.dose(), second.dose()])}",
    additives: "{first.additive.name} + {second.additive.name}",
    amounts: "{first.measure()} + {second.measure()}",
    measure: "{to_measure(first)} + {to_measure(second)}",
    fluid: fluid.name,
    mixes: mixes.join(" · "),
  }
}

// Two rows may differ only in their base fluid.
fn PlanRow.name(self) -> Text { "{@additives} at {@amounts} in {@fluid}" }

view BenchPlanScreen(
  edit search: Text = "",
  edit filter: Text = "",
  edit page: Int = 1,
  edit page_size: Int = 25,
) at "/bench" in Shell {
  live found = await Server.bench_plan.list(Query {
    search: @search,
    filter: @filter,
    page: @page,
    page_size: @page_size,
  })

  live stock = await Server.catalog.list()
  live me = await Server.account.me()
  live query = Query { search: @search, filter: @filter, page: @page, page_size: @page_size }
  live rows = @found.page.rows.map(plan_row)
  live fluids = @stock.fluids.map(it => FilterOption { value: it.id, label: it.name })
  live columns = [
    data_table.column("additives", "Additives", sortable: false, cell_class: "wrap"),
    data_table.column("amounts", "Amounts", sortable: false),
    data_table.column("measure", "For 350 mL", sortable: false),
    data_table.column("fluid", "Base fluid", sortable: false, options: @fluids),
    data_table.column("mixes", "Serves", sortable: false, cell_class: "wrap"),
    data_table.actions_column("Actions", width: 96),
  ]
  live table = data_table.table(
    @rows,
    row => row.id,
    @columns,
    @query,
    server_total: @found.page.total,
    is_loading: @found.page.query != @query,
    on.query: (@search, @filter, @page, @page_size) = (value.search, value.filter, value.page, value.page_size),
  )

  <title>"Bench plan"</title>
  <header>
    <hgroup>
      <h1>"Bench plan"</h1>
      <p>"The plan has {@found.size.with_noun("jar", "jars")}. A pass covers lower amounts, so one jar can serve several mixes."</p>
    </hgroup>
  </header>
  <DataTable table={@table} label="Jars" empty="No saved mix has an untested pair.">
    view cell(row, field) {
      if field != "actions" {
        {@table.cell_text(row, field)}
      } else if @me.is_engineer {
        <a
          class="button small"
          aria-label="Record {row.name()}"
          href="/tests/new?pair={row.id}&back={router.url}"
        >
          "Record"
        </a>
      }
    }
  </DataTable>
}
