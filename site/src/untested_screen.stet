// Every pair that a saved mix is waiting on.
import icons { Icon }
import extra/data_table { DataTable }
import ../../src/account
import ../../src/backlog
import ../../src/catalog
import ./jar_rows { RecordJarLink, cell_text, jar_name, row_id }
import ./layout { Shell }
import ./paged_lists { fluid_options, query_of }

view UntestedScreen(
  edit search: Text = "",
  edit filter: Text = "",
  edit sort: Text = "",
  edit page: Int = 1,
  edit page_size: Int = 25,
) at "/untested" in Shell {
  live found = await Server.backlog.list(query_of(@search, @filter, @page, @page_size, sort: @sort))
  live stock = await Server.catalog.list()
  live me = await Server.account.me()
  live query = query_of(@search, @filter, @page, @page_size, sort: @sort)
  live columns = [
    data_table.column("additives", "Additives", cell_class: "wrap"),
    data_table.column("amounts", "Amounts", sortable: false),
    data_table.column("fluid", "Base fluid", options: fluid_options(@stock.fluids)),
    data_table.column("mixes", "Needed for", cell_class: "wrap"),
    data_table.actions_column("Record", width: 96),
  ]
  live table = data_table.table(
    @found.page.rows,
    row_id,
    @columns,
    @query,
    server_total: @found.page.total,
    is_loading: @found.page.query != @query,
    on.query: (@search, @filter, @sort, @page, @page_size) = value.parts(),
  )

  <title>"Untested pairs"</title>
  <header>
    <hgroup>
      <h1>"Untested pairs"</h1>
      <p>"The saved mixes have {@found.size.with_noun("untested pair", "untested pairs")}."</p>
    </hgroup>
    <a class="button" href="/bench"><Icon name={icons.beaker}/>"See the bench plan"</a>
  </header>
  <DataTable table={@table} label="Untested pairs" empty="No saved mix has an untested pair.">
    view cell(jar, field) {
      if field != "actions" {
        {cell_text(jar, field)}
      } else if @me.is_engineer {
        <RecordJarLink jar={jar} name={jar_name(jar)}/>
      }
    }
  </DataTable>
}
