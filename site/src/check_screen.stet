// The first screen, where anyone enters a planned mix and sees its grid.
import ../../src/catalog
import ./layout { Shell }
import ./save_mix { SaveMixButton }
import ./sketch { Sketch }
import ./tested_since { SinceField, date_entry }
import ./workbench { Workbench }

// The mix and the date are kept in the address, so they last through a reload and can be sent as a
// link. The date is text there, so that one that can't be read isn't dropped.
view CheckScreen(edit mix: Sketch = Sketch {}, edit since: Text = "") at "/" in Shell {
  live stock = await Server.catalog.list()
  live date = date_entry(@since)

  <title>"Check a mix"</title>
  <header>
    <hgroup>
      <h1>"Check a mix"</h1>
      <p>"See what the bench says about every pair, before anything goes in the pit."</p>
    </hgroup>
    <SaveMixButton class="primary" label="Save mix" sketch={@mix}/>
  </header>
  if @stock.fluids.is_empty() or @stock.additives.size < 2 {
    <div class="empty">
      <p>"Before a mix can be checked, an engineer has to add a base fluid and two additives."</p>
      <a class="button" href="/catalog">"Open the catalog"</a>
    </div>
  } else {
    <Workbench stock={@stock} sketch={edit @mix} since={@date.since}>
      <SinceField text={edit @since} entry={@date}/>
    </Workbench>
  }
}
