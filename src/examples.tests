// Worked examples that cross several screens. Each starts from "Add common materials".
import calls { Seen }
import test_tabs { BrowserTab, css }
import server/scenarios { TestClient, wait }
import ../share/materials { Name }
import ../share/mix { Mix }
import ../share/pairs { Amount, Pair }
import ./account { signed_in }
import ./bench { Entry }
import ./catalog
import ./common_materials
import ./helpers/rig { dose, entry }
import ./helpers/screens { enter, enter_mix, marks_on, names_in_mix }
import ./main { play }
import ./mixes
import ./people { invited }
import ./takings

with scenarios, test_tabs

fn with_common_materials(scene: fn(TestClient)) {
  play(() => {
    lead = signed_in("lead")
    lead.send(Server.common_materials.add())
    scene(lead)
  })
}

fn pair_of(
  lead: TestClient,
  first: (Str, Amount),
  second: (Str, Amount),
  fluid: Str = "Fresh water",
) -> Pair {
  stock = lead.send(Server.catalog.list())
  doses = [first, second].map(((name, amount)) => {
    dose(stock.additives.first_where(it => it.name == name)?.id else panic("no {name}"), amount)
  })

  fluid_id = stock.fluids.first_where(it => it.name == fluid)?.id else panic("no {fluid}")
  Pair { fluid_id, first: doses[0], second: doses[1] }
}

fn add(lead: TestClient, name: Str) -> Text {
  checked = Name.of(name) else panic("it's short enough")
  lead.send(Server.catalog.add_additive(checked, :other, :pounds_per_barrel))
}

fn column(tab: BrowserTab, number: Int) -> List<Text> {
  tab.texts(css("tbody td:nth-child({number})"))
}

fn record_by_form(tab: BrowserTab, doses: [(Str, Str)], outcome: Str) {
  for label in ["Tests", "Record a test"] { tab.click(label) }
  tab.type("Base fluid", "Fresh water")
  for i, which in ["First", "Second"] {
    tab.type("{which} additive", doses[i].0)
    tab.type("{which} amount", doses[i].1)
  }

  for label in [outcome, "Record test"] { tab.click(label) }
}

// README.md gives these steps.
test "a mix with a passed, a failed and an untested pair has failed, until a pass disputes that" {
  play(() => {
    lead = signed_in("lead")
    tab = lead.open_tab("/")
    for label in ["Catalog", "Add common materials"] { tab.click(label) }
    record_by_form(tab, [("Bentonite", "25"), ("Lime", "4")], "Yes, it passed")
    record_by_form(tab, [("Bentonite", "20"), ("Starch", "3")], "No, it failed")
    tab.click("Check")
    enter_mix(tab, [("Bentonite", "20"), ("Lime", "2"), ("Starch", "4")])
    expect tab.is_visible("1 pair has failed") and marks_on(tab) == ["Passed", "Failed", "Untested"]

    tab.click(css(".cell.failed"))
    tab.click("Record a test")
    tab.type("First amount", "25")
    tab.type("Second amount", "5")
    for label in ["Yes, it passed", "Record test"] { tab.click(label) }
    expect tab.is_visible("1 pair is disputed")
    expect marks_on(tab) == ["Passed", "Disputed", "Untested"]
  })
}

test "a search of Tests reads no amount or reason, and the chart opens on the latest test's fluid" {
  with_common_materials(lead => {
    chosen_fluid = css("[role=tab][aria-selected=true]")
    expect lead.open_tab("/chart").texts(chosen_fluid) == ["Fresh water"]
    first = entry(:pass, pair_of(lead, ("Bentonite", 20), ("Lime", 4), fluid: "Seawater"))
    _ = invited("ann", :engineer).0
      .send(Server.bench.record(Entry { ..first, notes: "Hot rolled" }))
    for pair in [
      pair_of(lead, ("Barite", 100), ("Starch", 4), fluid: "Mineral oil"),
      pair_of(lead, ("Bentonite", 20), ("Starch", 4), fluid: "7% KCl brine"),
    ] {
      _ = lead.send(Server.bench.record(entry(:pass, pair)))
    }

    lead.send(Server.bench.retire(3, "Dirty jar"))
    for (query, numbers) in [
      ("search=rolled", "1"),
      ("search=ann", "1"),
      ("search=2", "2"),
      ("search=mineral", "2"),
      ("search=100", ""),
      ("search=dirty", ""),
      ("sort=fluid", "3 2 1"),
    ] {
      expect column(lead.open_tab("/tests?{query}"), 7).join(" ") == numbers
    }

    expect lead.open_tab("/chart").texts(chosen_fluid) == ["7% KCl brine"]
  })
}

test "Untested has a jar's older additive first, and Bench goes by name and ignores the taker" {
  with_common_materials(lead => {
    _ = add(lead, "Attapulgite")
    jar = pair_of(lead, ("Attapulgite", 10), ("Lime", 2))
    mix = Mix { fluid_id: jar.fluid_id, doses: [jar.first, jar.second] }
    _ = lead.send(Server.mixes.save(mix, "Spud"))
    invited("ann", :engineer).0.send(Server.takings.take_jar(jar))
    for page in [1, 9] {
      (untested, bench) =
        (lead.open_tab("/untested?page={page}"), lead.open_tab("/bench?page={page}"))
      wait(2s)
      expect column(untested, 1) + column(untested, 2)
        == ["Lime + Attapulgite", "2 lb/bbl + 10 lb/bbl"]
      expect column(bench, 1) + column(bench, 2) == ["Attapulgite + Lime", "10 lb/bbl + 2 lb/bbl"]
    }

    expect column(lead.open_tab("/bench?search=spud"), 5) == ["Spud"]
    expect column(lead.open_tab("/bench?search=ann"), 5).is_empty()
  })
}

// Each part's corner, and its rows by its columns.
fn printed_parts(tab: BrowserTab) -> List<Text> {
  tab.set_printing(true)
  parts = List.filled_by(tab.count(css(".printed")), n => {
    part = ".printed:nth-of-type({n + 1})"
    (rows, columns) = (tab.count(css("{part} tbody th")), tab.count(css("{part} thead th")))
    "{tab.texts(css("{part} .corner"))[0]}: {rows} by {columns}"
  })

  tab.set_printing(false)
  parts
}

test "the chart of 14 additives prints whole, and one of 15 in four parts" {
  with_common_materials(lead => {
    expect printed_parts(lead.open_tab("/chart")) == ["In Fresh water: 14 by 14"]
    _ = add(lead, "Attapulgite")
    tab = lead.open_tab("/chart")
    expect printed_parts(tab) == [
      "In Fresh water Part 1 of 4: 14 by 14",
      "In Fresh water Part 2 of 4: 14 by 1",
      "In Fresh water Part 3 of 4: 1 by 14",
      "In Fresh water Part 4 of 4: 1 by 1",
    ]

    enter(tab, "Lime", field: "Show only these rows")
    expect printed_parts(tab)
      == ["In Fresh water Part 1 of 2: 1 by 14", "In Fresh water Part 2 of 2: 1 by 1"]
  })
}

test "a mix's field finds an additive by its purpose too, and the chart's only by its name" {
  with_common_materials(lead => {
    (check, chart, options) = (lead.open_tab("/"), lead.open_tab("/chart"), css("[role=option]"))
    check.type("Add an additive", "viscos")
    expect check.texts(options) == ["Bentonite Viscosifier", "Xanthan gum Viscosifier"]
    chart.type("Show only these rows", "viscos")
    expect chart.texts(options).is_empty()
    enter(chart, "Lime", field: "Show only these rows")
    chart.type("Show only these rows", "Lime")
    expect chart.texts(options) == ["Already shown"]
  })
}

test "a test is refused for one percentage, then for its total, and only then for its date" {
  with_common_materials(lead => {
    _ = lead.send(Server.catalog.add_additive("Oil", :other, :percent_by_volume))
    over_in_all = "This test's percentages total 160, and can't be over 100."
    refusals: List<(Amount, Amount, Text, Text)> = [
      (101, 1, "2027-01-05", "Glycol is a percentage, so it can't be over 100."),
      (80, 80, "2027-01-05", over_in_all),
      (80, 80, "0027-01-05", over_in_all),
      (80, 80, "2099-01-05", over_in_all),
      (60, 40, "0027-01-05", "Enter the year in full."),
    ]

    for (glycol, oil, day, message) in refusals {
      refused = entry(:pass, pair_of(lead, ("Glycol", glycol), ("Oil", oil)), day)
      expect lead.send(Server.bench.record(refused)) fails e and e.message == message
    }
  })
}

test "a test's notes can have 2,000 letters, however many bytes those take" {
  with_common_materials(lead => {
    tab = lead.open_tab("/")
    enter_mix(tab, [("Bentonite", "20"), ("Lime", "2")])
    tab.click(css(".cell"))
    for label in ["Record a test", "Yes, it passed"] { tab.click(label) }
    tab.type("Notes", "é".repeat(2_001))
    tab.click("Record test")
    expect tab.is_visible("Keep the notes to 2,000 characters.")
    tab.type("Notes", "é".repeat(2_000))
    tab.click("Record test")
    expect lead.send(Server.bench.one(1)).notes == "é".repeat(2_000)
  })
}

test "a link to a mix whose additive has been removed says so, and has no grid" {
  with_common_materials(lead => {
    tab = lead.open_tab("/")
    enter_mix(tab, [("Bentonite", "20"), ("PHPA", "1")])
    phpa = lead.send(Server.catalog.list()).additives.first_where(it => it.name == "PHPA")
    lead.send(Server.catalog.remove_additive(Seen.of(phpa else panic("it's a common one"))))
    later = lead.open_tab(tab.address())
    expect names_in_mix(later) == ["Bentonite", "Unknown additive"]
    expect later.is_visible("That additive is no longer in the catalog.")
    expect later.count(css("table")) == 0
  })
}

test "a mix of 19 additives has room for another, and one of 20 says that it hasn't" {
  with_common_materials(lead => {
    for n in 15..=21 { _ = add(lead, "Product {n}") }
    stock = lead.send(Server.catalog.list())
    for size in [19, 20] {
      doses = stock.additives[..size].map(it => "~{it.id}_1").join("")
      tab = lead.open_tab("/?mix={stock.fluids[0].id}{doses}")
      expect tab.is_visible("Add an additive") == (size == 19)
      expect tab.is_visible("A mix can have up to 20 additives.") == (size == 20)
    }
  })
}

test "Cancel goes back to where a test's link says, but never to another site" {
  with_common_materials(lead => {
    for (back, address) in [
      ("/mixes", "/mixes"), ("https://example.com/", "/tests"), ("//example.com", "/tests"),
    ] {
      tab = lead.open_tab("/tests/new?back={back}")
      tab.click("Cancel")
      expect tab.address() == address
    }
  })
}
