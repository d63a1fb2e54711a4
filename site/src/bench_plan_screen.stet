// The jars to mix next, and who is mixing them.
import calls
import locale
import extra/data_table { DataTable }
import widgets/dialog
import ../../share/pairs { Pair }
import ../../src/account
import ../../src/bench_plan { ListedJar }
import ../../src/catalog
import ../../src/jars { Jar }
import ../../src/takings { Taking }
import ./jar_rows { RecordJarLink, cell_text, jar_name, row_id }
import ./layout { Shell }
import ./paged_lists { fluid_options, query_of }

view BenchPlanScreen(
  edit search: Text = "",
  edit filter: Text = "",
  edit page: Int = 1,
  edit page_size: Int = 25,
) at "/bench" in Shell {
  live found = await Server.bench_plan.list(query_of(@search, @filter, @page, @page_size))
  live stock = await Server.catalog.list()
  live me = await Server.account.me()
  live query = query_of(@search, @filter, @page, @page_size)
  live only_mine = @query.filter_value("mine") != ""
  live columns = [
    data_table.column("additives", "Additives", sortable: false, cell_class: "wrap"),
    data_table.column("amounts", "Amounts", sortable: false),
    data_table.column("measure", "For 350 mL", sortable: false),
    data_table.column(
      "fluid",
      "Base fluid",
      sortable: false,
      options: fluid_options(@stock.fluids),
    ),
    data_table.column("mixes", "Serves", sortable: false, cell_class: "wrap"),
    data_table.column("taken", "Taken by", cell_class: "wrap", has_data: false),
    data_table.actions_column("Actions", width: 168),
  ]
  live table = data_table.table(
    @found.page.rows,
    row => row_id(row.jar),
    @columns,
    @query,
    server_total: @found.page.total,
    is_loading: @found.page.query != @query,
    own_filters: ["mine"],
    on.query: (@search, @filter, @page, @page_size) =
      (value.search, value.filter, value.page, value.page_size),
  )

  <title>"Bench plan"</title>
  <header>
    <hgroup>
      <h1>"Bench plan"</h1>
      <p>
        "The plan has {@found.size.with_noun("jar", "jars")}. A pass covers lower amounts, so one jar can serve several mixes."
      </p>
    </hgroup>
  </header>
  <DataTable table={@table} class="jars" label="Jars" empty="No saved mix has an untested pair.">
    view filters() {
      if @me.is_engineer {
        <label>
          <input
            type="checkbox"
            checked={@only_mine}
            on.change={@table.show(
              @query.with_filter_value("mine", if checked { "true" } else { "" })
            )}
          />
          "My jars"
        </label>
      }
    }
    view cell(row, field) {
      match field {
        "mixes" if row.jar.mixes.is_empty() => <span class="badge">"No longer needed"</span>
        "taken" => <Taker taking={row.taking}/>
        "actions" => if @me.is_engineer { <JarButtons row={row}/> }
        else => "{cell_text(row.jar, field)}"
      }
    }
  </DataTable>
}

view Taker(taking: Taking?) {
  if taking is some(held) {
    <div class="taker">{held.taker}<small>{locale.date_time(held.taken_at)}</small></div>
  } else {
    <span class="muted">"Nobody"</span>
  }
}

view JarButtons(row: ListedJar) {
  // Two rows may differ only in their base fluid.
  live name = "{jar_name(row.jar)} in {row.jar.fluid.name}"

  <div class="jar-buttons">
    if row.may_take {
      <button
        class="small"
        aria-label="Take {@name}"
        on.click={await Server.takings.take_jar(pair_in(row.jar))}
      >
        "Take"
      </button>
    }
    if row.may_release and row.taking is some(taking) {
      <ReleaseButton name={@name} taking={taking} is_mine={row.is_mine}/>
    }
    <RecordJarLink jar={row.jar} name={@name}/>
  </div>
}

fn pair_in(jar: Jar) -> Pair {
  Pair { fluid_id: jar.fluid.id, first: jar.first.dose(), second: jar.second.dose() }
}

view ReleaseButton(name: Str, taking: Taking, is_mine: Bool) {
  live decision = calls.deciding_on(taking)

  <button
    class="small"
    aria-label="Release {name}"
    on.click={
      if is_mine or await dialog.confirm("Release {taking.taker}'s jar?", accept: "Release jar") {
        await Server.takings.release(@decision.seen)
      }
    }
  >
    "Release"
  </button>
}
