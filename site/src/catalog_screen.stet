// The additives and base fluids that the crew works with.
import fields
import extra/data_table { DataTable }
import ../../share/materials { Additive }
import ../../src/catalog
import ./layout { Shell }

view CatalogScreen() at "/catalog" in Shell {
  live stock = await Server.catalog.list()

  <title>"Catalog"</title>
  <h1>"Catalog"</h1>
  <AdditiveTable additives={@stock.additives}/>
}

data AdditiveRow { id: Text, name: Text, purpose: Text, unit: Text }

AdditiveRow is fields.Fields

view AdditiveTable(additives: [Additive]) {
  live rows = additives.map(it => AdditiveRow {
    id: it.id,
    name: it.name,
    purpose: it.purpose.label,
    unit: it.unit.label,
  })

  live columns = [
    data_table.column("name", "Additive"),
    data_table.column("purpose", "Purpose", filter: true),
    data_table.column("unit", "Measured in"),
  ]
  live table = data_table.table(@rows, row => row.id, @columns)

  <DataTable table={@table} label="Additives" empty="There are no additives yet."/>
}
