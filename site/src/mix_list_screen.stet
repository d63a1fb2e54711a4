// Every saved mix, with how it stands today.
import icons { Icon }
import locale
import extra/data_table { DataTable, FilterOption }
import ../../share/grids { Tally }
import ../../share/marks { Mark }
import ../../src/mixes { ListedMix }
import ./layout { Shell }
import ./mark_badges { MarkBadge }

view MixListScreen() at "/mixes" in Shell {
  live saved = await Server.mixes.list()
  live columns = [
    data_table.column("name", "Mix", cell_class: "wrap", also_shows: ["additives"]),
    data_table.column(
      "worst",
      "Worst pair",
      options: Mark.all.map(it => FilterOption { value: it.name, label: it.label }),
      cell_class: "card-top",
    ),
    data_table.column("pairs", "Pairs", has_data: false),
    data_table.column("fluid", "Base fluid", filter: true),
    data_table.column("owner", "Owner", filter: true),
    data_table.column("saved_at", "Saved"),
  ]
  live table = data_table.table(@saved, mix => mix.id, @columns, default_sort: "-saved_at")

  <title>"Saved mixes"</title>
  <header>
    <hgroup>
      <h1>"Saved mixes"</h1>
      <p>"Each is checked again whenever a test is recorded or retired."</p>
    </hgroup>
    <a class="button primary" href="/"><Icon name={icons.plus}/>"New mix"</a>
  </header>
  <DataTable table={@table} label="Saved mixes" empty="Nobody has saved a mix yet." cell={MixCell}/>
}

view MixCell(mix: ListedMix, field: Text) {
  match field {
    "name" => <div class="two-lines">
      <a class="row-link" href="/mixes/{mix.id}">{mix.name}</a><small>{mix.additives}</small>
    </div>
    "worst" => <MarkBadge mark={mix.worst}/>
    "pairs" => <TallyBar counts={mix.counts}/>
    "fluid" => "{mix.fluid}"
    "owner" => "{mix.owner}"
    else => "{locale.moment_date(mix.saved_at)}"
  }
}

view TallyBar(counts: Tally) {
  live present = Mark.all.filter(mark => counts.count(mark) > 0)

  <div class="two-lines">
    <div class="tally-bar">
      for mark in @present {
        <span class={mark.name} style.flex-grow="{counts.count(mark)}"></span>
      }
    </div>
    <small>{@present.map(mark => "{counts.count(mark)} {mark.name}").join(", ")}</small>
  </div>
}
