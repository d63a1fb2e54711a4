// The bench's to-do list.
import fields
import extra/data_table { DataTable }
import ../../src/account
import ../../src/backlog { Jar }
import ./layout { Shell }
import ./sketch { Sketch }

// The table searches and sorts by the words that it shows.
data JarRow { pair: Text, additives: Text, amounts: Text, fluid: Text, mixes: Text }

JarRow is fields.Fields

fn jar_row(jar: Jar) -> JarRow {
  Jar { fluid, first, second, mixes } = jar
  JarRow {
    pair: "{Sketch.from_doses(fluid.id, [first.dose(), second.dose()])}",
    additives: "{first.additive.name} + {second.additive.name}",
    amounts: "{first.measure()} + {second.measure()}",
    fluid: fluid.name,
    mixes: mixes.join(" · "),
  }
}

view BacklogScreen() at "/untested" in Shell {
  live jars = await Server.backlog.list()
  live me = await Server.account.me()
  live rows = @jars.map(jar_row)
  live columns = [
    data_table.column("additives", "Additives", cell_class: "wrap"),
    data_table.column("amounts", "Amounts", sortable: false),
    data_table.column("fluid", "Base fluid", filter: true),
    data_table.column("mixes", "Needed for", cell_class: "wrap"),
    data_table.actions_column("Record", width: 96),
  ]
  live table = data_table.table(@rows, row => row.pair, @columns)

  <title>"Untested pairs"</title>
  <header>
    <hgroup>
      <h1>"Untested pairs"</h1>
      <p>"The saved mixes are waiting on {@jars.size.with_noun("bench test", "bench tests")}."</p>
    </hgroup>
  </header>
  <DataTable table={@table} label="Untested pairs" empty="No saved mix has an untested pair.">
    view cell(row, field) {
      if field != "actions" {
        {@table.cell_text(row, field)}
      } else if @me.is_engineer {
        <a
          class="button small"
          aria-label="Record {row.additives} at {row.amounts}"
          href="/tests/new?pair={row.pair}&back=/untested"
        >
          "Record"
        </a>
      }
    }
  </DataTable>
}
