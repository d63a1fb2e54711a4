// The whole catalog against itself, in one base fluid.
import text_search
import widgets/combobox { MultiSelect, Option }
import widgets/tabs
import ../../share/materials { Additive }
import ../../src/catalog
import ../../src/chart
import ./layout { Shell }
import ./offers { Offer }
import ./wall_chart { ChartKey, WallChart }

view ChartScreen(edit fluid: Text = "") at "/chart" in Shell {
  live found = await Server.chart.of_fluid(@fluid)
  live stock = await Server.catalog.list()
  var chosen: List<Option> = []
  live rows = @stock.additives.filter(
    it => @chosen.is_empty() or @chosen.any(option => option.value == it.id)
  )

  // The server picks the first base fluid. Without this, a test in another would switch the chart.
  task keep_fluid {
    run while @fluid.is_empty()

    if @found is some(shown) { @fluid = shown.fluid.id }
  }

  <title>"The whole chart"</title>
  <header>
    <hgroup>
      <h1>"The whole chart"</h1>
      <p>
        "What's on record at any amounts. To see whether a pass covers yours, "
        <a href="/">"check a mix"</a>"."
      </p>
    </hgroup>
  </header>
  if @found is some(shown) and @stock.additives.size >= 2 {
    <tabs.Tabs
      id="fluids"
      aria-label="Base fluid"
      items={@stock.fluids}
      selected={shown.fluid}
      on.select={@fluid = value.id}
    >
      view label(choice) { {choice.name} }
    </tabs.Tabs>
    <tabs.Panel id="fluids" class="chart-panel">
      <WallChart shown={shown} rows={@rows} columns={@stock.additives}/>
      <div class="stack">
        <RowPicker additives={@stock.additives} chosen={edit @chosen}/>
        <ChartKey tested={shown.records.size} additives={@stock.additives.size}/>
      </div>
    </tabs.Panel>
  } else {
    <p class="empty">"The chart appears once the catalog has a base fluid and two additives."</p>
  }
}

// Enter always picks a MultiSelect's first option, so this goes first when it should add none.
const nothing_more = Option { value: "", label: "Already shown" }

view RowPicker(additives: [Additive], edit chosen: List<Option>) {
  var typed = ""
  live matches = additives.filter(it => text_search.contains(it.name, @typed))
  live offer = Offer.of(additives, @chosen.map(it => it.value), @typed, @matches)
  live options = @offer.additives.map(it => Option { value: it.id, label: it.name })

  <div class="screen-only">
    <MultiSelect
      aria-label="Show only these rows"
      placeholder="Show only…"
      chosen={@chosen}
      options={if @offer.is_repeat { [nothing_more] + @options } else { @options }}
      on.search={@typed = value}
      on.change={@chosen = value.filter(it => it != nothing_more)}
    />
  </div>
}
