// The additives and base fluids that the crew works with.
import calls
import fields
import icons { Icon }
import extra/data_table { DataTable }
import widgets/dialog
import ../../share/materials { Additive, Fluid }
import ../../src/account
import ../../src/catalog
import ../../src/common_materials
import ./catalog_forms { AdditiveEditor, FluidEditor, NewAdditiveDialog, NewFluidForm }
import ./layout { Shell }

view CatalogScreen() at "/catalog" in Shell {
  live stock = await Server.catalog.list()
  live me = await Server.account.me()
  var is_adding = false

  <title>"Catalog"</title>
  <header>
    <hgroup>
      <h1>"Catalog"</h1>
      <p>"One entry for each product, so that all of its tests are found together."</p>
    </hgroup>
    if @me.is_engineer {
      <button class="primary" on.click={@is_adding = true}>
        <Icon name={icons.plus}/>"Add additive"
      </button>
    }
  </header>
  if @me.is_engineer and @stock.additives.is_empty() and @stock.fluids.is_empty() {
    <div class="card row">
      <p>
        "For a quick start, add generic products such as bentonite and barite, in oilfield units."
      </p>
      <button class="end" on.click={await Server.common_materials.add()}>
        "Add common materials"
      </button>
    </div>
  }
  <div class="columns catalog">
    <section class="wide">
      <h2>"Additives"</h2>
      <AdditiveTable additives={@stock.additives} may_correct={@me.is_lead}/>
    </section>
    <section>
      <h2>"Base fluids"</h2>
      if @stock.fluids.is_empty() { <p class="empty">"There are no base fluids yet."</p> }
      <ul class="list fluids">
        for fluid in @stock.fluids { <FluidRow fluid={fluid} may_correct={@me.is_lead}/> }
      </ul>
      if @me.is_engineer { <NewFluidForm/> }
    </section>
  </div>
  if @is_adding { <NewAdditiveDialog on.close={@is_adding = false}/> }
}

// The table searches and sorts by the words that it shows.
data AdditiveRow { id: Text, name: Text, purpose: Text, unit: Text }

AdditiveRow is fields.Fields

fn additive_row(additive: Additive) -> AdditiveRow {
  Additive { id, name, purpose, unit } = additive
  AdditiveRow { id, name, purpose: purpose.label, unit: unit.label }
}

view AdditiveTable(additives: [Additive], may_correct: Bool) {
  live rows = additives.map(additive_row)
  live columns = [
    data_table.column("name", "Additive"),
    data_table.column("purpose", "Purpose", filter: true),
    data_table.column("unit", "Measured in"),
    data_table.actions_column("Corrections", width: 96),
  ]
  live table = data_table.table(@rows, row => row.id, @columns)

  <DataTable table={@table} label="Additives" empty="There are no additives yet.">
    view cell(row, field) {
      if field != "actions" {
        {@table.cell_text(row, field)}
      } else if may_correct and additives.first_where(it => it.id == row.id) is some(additive) {
        <AdditiveButtons additive={additive}/>
      }
    }
  </DataTable>
}

view AdditiveButtons(additive: Additive) {
  live decision = calls.deciding_on(additive)
  var is_editing = false

  <CorrectionButtons
    name={additive.name}
    on.correct={@is_editing = true}
    on.remove={await Server.catalog.remove_additive(@decision.seen)}
  />
  if @is_editing {
    <AdditiveEditor additive={additive} on.close={@is_editing = false}/>
  }
}

view FluidRow(fluid: Fluid, may_correct: Bool) {
  live decision = calls.deciding_on(fluid)
  var is_editing = false

  <li>
    <div>{fluid.name}</div>
    if may_correct {
      <CorrectionButtons
        name={fluid.name}
        on.correct={@is_editing = true}
        on.remove={await Server.catalog.remove_fluid(@decision.seen)}
      />
    }
    if @is_editing {
      <FluidEditor fluid={fluid} on.close={@is_editing = false}/>
    }
  </li>
}

view CorrectionButtons(name: Str, on.correct, on.remove) {
  <button class="ghost icon small" aria-label="Correct {name}" on.click={on.correct()}>
    <Icon name={icons.pencil}/>
  </button>
  <button
    class="ghost icon small"
    aria-label="Remove {name}"
    on.click={
      if await dialog.confirm("Remove {name}?", accept: "Remove", is_destructive: true) {
        await on.remove()
      }
    }
  >
    <Icon name={icons.trash_2}/>
  </button>
}
