// The jars to mix next, and who is mixing them.
import calls
import fields
import locale
import router
import extra/data_table { DataTable, FilterOption, Query }
import widgets/dialog
import ../../share/materials { measures_of, names_of, pair_text }
import ../../share/pairs { Pair }
import ../../src/account
import ../../src/bench_plan { ListedJar }
import ../../src/catalog
import ../../src/jars { Jar }
import ../../src/takings { Taking }
import ./lab_barrel { to_measure }
import ./layout { Shell }
import ./sketch { Sketch }

data PlanRow {
  id: Text,
  additives: Text,
  amounts: Text,
  measure: Text,
  fluid: Text,
  mixes: Text,
  listed: ListedJar,
}

PlanRow is fields.Fields

fn plan_row(listed: ListedJar) -> PlanRow {
  Jar { fluid, first, second, mixes } = listed.jar
  PlanRow {
    id: "{Sketch.from_doses(fluid.id, [first.dose(), second.dose()])}",
    additives: names_of(first.additive, second.additive),
    amounts: measures_of(first, second),
    measure: pair_text(to_measure(first), to_measure(second)),
    fluid: fluid.name,
    mixes: mixes.join(" · "),
    listed,
  }
}

// Two rows may differ only in their base fluid.
fn PlanRow.name(self) -> Text { "{@additives} at {@amounts} in {@fluid}" }

view BenchPlanScreen(
  edit search: Text = "",
  edit filter: Text = "",
  edit page: Int = 1,
  edit page_size: Int = 25,
) at "/bench" in Shell {
  live found = await Server.bench_plan.list(Query {
    search: @search,
    filter: @filter,
    page: @page,
    page_size: @page_size,
  })

  live stock = await Server.catalog.list()
  live me = await Server.account.me()
  live query = Query { search: @search, filter: @filter, page: @page, page_size: @page_size }
  live only_mine = @query.filter_value("mine") != ""
  live rows = @found.page.rows.map(plan_row)
  live fluids = @stock.fluids.map(it => FilterOption { value: it.id, label: it.name })
  live columns = [
    data_table.column("additives", "Additives", sortable: false, cell_class: "wrap"),
    data_table.column("amounts", "Amounts", sortable: false),
    data_table.column("measure", "For 350 mL", sortable: false),
    data_table.column("fluid", "Base fluid", sortable: false, options: @fluids),
    data_table.column("mixes", "Serves", sortable: false, cell_class: "wrap"),
    data_table.column("taken", "Taken by", cell_class: "wrap", has_data: false),
    data_table.actions_column("Actions", width: 168),
  ]
  live table = data_table.table(
    @rows,
    row => row.id,
    @columns,
    @query,
    server_total: @found.page.total,
    is_loading: @found.page.query != @query,
    own_filters: ["mine"],
    on.query: (@search, @filter, @page, @page_size) =
      (value.search, value.filter, value.page, value.page_size),
  )

  <title>"Bench plan"</title>
  <header>
    <hgroup>
      <h1>"Bench plan"</h1>
      <p>
        "The plan has {@found.size.with_noun("jar", "jars")}. A pass covers lower amounts, so one jar can serve several mixes."
      </p>
    </hgroup>
  </header>
  <DataTable table={@table} class="jars" label="Jars" empty="No saved mix has an untested pair.">
    view filters() {
      if @me.is_engineer {
        <label>
          <input
            type="checkbox"
            checked={@only_mine}
            on.change={@table.show(
              @query.with_filter_value("mine", if checked { "true" } else { "" })
            )}
          />
          "My jars"
        </label>
      }
    }
    view cell(row, field) {
      match field {
        "mixes" if row.listed.jar.mixes.is_empty() => <span class="badge">"No longer needed"</span>
        "taken" => <Taker taking={row.listed.taking}/>
        "actions" => if @me.is_engineer { <JarButtons row={row}/> }
        else => "{@table.cell_text(row, field)}"
      }
    }
  </DataTable>
}

view Taker(taking: Taking?) {
  if taking is some(held) {
    <div class="taker">{held.taker}<small>{locale.date_time(held.taken_at)}</small></div>
  } else {
    <span class="muted">"Nobody"</span>
  }
}

view JarButtons(row: PlanRow) {
  <div class="jar-buttons">
    if row.listed.may_take {
      <button
        class="small"
        aria-label="Take {row.name()}"
        on.click={await Server.takings.take_jar(pair_in(row.listed.jar))}
      >
        "Take"
      </button>
    }
    if row.listed.may_release and row.listed.taking is some(taking) {
      <ReleaseButton name={row.name()} taking={taking} is_mine={row.listed.is_mine}/>
    }
    <a
      class="button small"
      aria-label="Record {row.name()}"
      href="/tests/new?pair={row.id}&back={router.url}"
    >
      "Record"
    </a>
  </div>
}

fn pair_in(jar: Jar) -> Pair {
  Pair { fluid_id: jar.fluid.id, first: jar.first.dose(), second: jar.second.dose() }
}

view ReleaseButton(name: Str, taking: Taking, is_mine: Bool) {
  live decision = calls.deciding_on(taking)

  <button
    class="small"
    aria-label="Release {name}"
    on.click={
      if is_mine or await dialog.confirm("Release {taking.taker}'s jar?", accept: "Release jar") {
        await Server.takings.release(@decision.seen)
      }
    }
  >
    "Release"
  </button>
}
