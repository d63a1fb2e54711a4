// Every pair that a saved mix is waiting on.
import fields
import icons { Icon }
import router
import extra/data_table { DataTable, FilterOption, Query }
import ../../share/materials { measures_of, names_of }
import ../../src/account
import ../../src/backlog
import ../../src/catalog
import ../../src/jars { Jar }
import ./layout { Shell }
import ./sketch { Sketch }

data JarRow { pair: Text, additives: Text, amounts: Text, fluid: Text, mixes: Text }

JarRow is fields.Fields

fn jar_row(jar: Jar) -> JarRow {
  Jar { fluid, first, second, mixes } = jar
  JarRow {
    pair: "{Sketch.from_doses(fluid.id, [first.dose(), second.dose()])}",
    additives: names_of(first.additive, second.additive),
    amounts: measures_of(first, second),
    fluid: fluid.name,
    mixes: mixes.join(" · "),
  }
}

view UntestedScreen(
  edit search: Text = "",
  edit filter: Text = "",
  edit sort: Text = "",
  edit page: Int = 1,
  edit page_size: Int = 25,
) at "/untested" in Shell {
  live found = await Server.backlog.list(Query {
    search: @search,
    filter: @filter,
    sort: @sort,
    page: @page,
    page_size: @page_size,
  })

  live stock = await Server.catalog.list()
  live me = await Server.account.me()
  live query = Query {
    search: @search,
    filter: @filter,
    sort: @sort,
    page: @page,
    page_size: @page_size,
  }

  live rows = @found.page.rows.map(jar_row)
  live fluids = @stock.fluids.map(it => FilterOption { value: it.id, label: it.name })
  live columns = [
    data_table.column("additives", "Additives", cell_class: "wrap"),
    data_table.column("amounts", "Amounts", sortable: false),
    data_table.column("fluid", "Base fluid", options: @fluids),
    data_table.column("mixes", "Needed for", cell_class: "wrap"),
    data_table.actions_column("Record", width: 96),
  ]
  live table = data_table.table(
    @rows,
    row => row.pair,
    @columns,
    @query,
    server_total: @found.page.total,
    is_loading: @found.page.query != @query,
    on.query: (@search, @filter, @sort, @page, @page_size) = value.parts(),
  )

  <title>"Untested pairs"</title>
  <header>
    <hgroup>
      <h1>"Untested pairs"</h1>
      <p>"The saved mixes have {@found.size.with_noun("untested pair", "untested pairs")}."</p>
    </hgroup>
    <a class="button" href="/bench"><Icon name={icons.beaker}/>"See the bench plan"</a>
  </header>
  <DataTable table={@table} label="Untested pairs" empty="No saved mix has an untested pair.">
    view cell(row, field) {
      if field != "actions" {
        {@table.cell_text(row, field)}
      } else if @me.is_engineer {
        <a
          class="button small"
          aria-label="Record {row.additives} at {row.amounts}"
          href="/tests/new?pair={row.pair}&back={router.url}"
        >
          "Record"
        </a>
      }
    }
  </DataTable>
}
