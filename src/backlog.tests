import test_tabs { BrowserTab, css }
import server/scenarios
import ../share/mix { Mix }
import ../share/pairs { Amount, Thousandths }
import ./helpers/rig { Rig, dose, four_additives, on_rig, record_a_bit_of_everything }
import ./helpers/screens { save_mix }
import ./mixes

fn rows_on(tab: BrowserTab) -> List<Text> {
  tab.texts(css("tbody td")).chunks(5).map(row => row[..4].join("|"))
}

test "each untested pair of a saved mix is listed once, until it's tested"
    with scenarios, test_tabs {
  on_rig(rig => {
    expect rig.cy.open_tab("/untested").is_visible("No saved mix has an untested pair.")
    record_a_bit_of_everything(rig)
    _ = save_mix(rig, "Spud", four_additives)
    _ = save_mix(rig, "Pill", [("Salt", "10"), ("Oil", "3")])
    _ = save_mix(rig, "Light", [("Salt", "2"), ("Oil", "3")])
    expect rig.cy.open_tab("/untested").count(css("tbody a")) == 0

    tab = rig.ann.open_tab("/untested")
    expect tab.is_visible("The saved mixes have 4 untested pairs.")
    expect rows_on(tab) == [
      "Oil + Salt|3 % vol + 10 lb/bbl|Fresh water|Spud · Pill",
      "Lime + Oil|4 kg/m³ + 3 % vol|Fresh water|Spud",
      "Lime + Salt|4 kg/m³ + 10 lb/bbl|Fresh water|Spud",
      "Oil + Salt|3 % vol + 2 lb/bbl|Fresh water|Light",
    ]

    tab.click("Record Oil + Salt at 3 % vol + 10 lb/bbl")
    tab.click("Yes, it passed")
    tab.click("Record test")
    expect tab.texts(css("tbody td:first-child")) == ["Lime + Oil", "Lime + Salt"]
  })
}

fn column_at(rig: Rig, address: Str, column: Int) -> List<Text> {
  rig.cy.open_tab(address).texts(css("tbody td:nth-child({column})"))
}

test "the list can be searched, filtered and sorted" with scenarios, test_tabs {
  on_rig(rig => {
    _ = rig.cy.send(
      Server.mixes.save(
        Mix { fluid_id: rig.brine, doses: [dose(rig.lime, 4), dose(rig.oil, 3)] },
        "Sweep",
      )
    )
    _ = rig.cy.send(
      Server.mixes.save(
        Mix { fluid_id: rig.fresh, doses: [dose(rig.oil, 3), dose(rig.salt, 10)] },
        "Pill",
      )
    )
    _ = rig.cy.send(
      Server.mixes.save(
        Mix { fluid_id: rig.brine, doses: [dose(rig.gel, 20), dose(rig.salt, 7.5)] },
        "Spud",
      )
    )
    for (query, expected) in [
      ("", "Sweep Pill Spud"),
      ("search=SALT+oil", "Pill"),
      ("search=7.5", "Spud"),
      ("search=sweep+brine", "Sweep"),
      ("filter=fluid:{rig.brine}", "Sweep Spud"),
      ("sort=additives", "Spud Sweep Pill"),
      ("sort=fluid", "Pill Sweep Spud"),
      ("sort=-mixes", "Sweep Spud Pill"),
    ] {
      expect column_at(rig, "/untested?{query}", 4).join(" ") == expected
    }

    tab = rig.cy.open_tab("/untested")
    tab.type("Search", "gel")
    scenarios.wait(2s)
    expect rows_on(tab) == ["Gel + Salt|20 lb/bbl + 7.5 lb/bbl|KCl brine|Spud"]
    expect tab.is_visible("The saved mixes have 3 untested pairs.")
  })
}

fn whole(amount: Int) -> Amount {
  Amount.of(Thousandths.units(1_000 * amount)) else panic("it's out of range")
}

// Has Cy save 27 mixes in fresh water, from 1 of gel and 4 of lime up to 27 and 4.
fn save_27_mixes(rig: Rig) {
  for gel in 1..=27 {
    mix = Mix { fluid_id: rig.fresh, doses: [dose(rig.gel, whole(gel)), dose(rig.lime, 4)] }
    _ = rig.cy.send(Server.mixes.save(mix, "Spud"))
  }
}

test "the pages have every jar once, and recording one leads back to its page"
    with scenarios, test_tabs {
  on_rig(rig => {
    save_27_mixes(rig)
    expect column_at(rig, "/untested", 2) + column_at(rig, "/untested?page=2", 2)
      == List.filled_by(27, n => "4 kg/m³ + {n + 1} lb/bbl")

    tab = rig.ann.open_tab("/untested?page=2")
    for label in ["Record Lime + Gel at 4 kg/m³ + 27 lb/bbl", "No, it failed", "Record test"] {
      tab.click(label)
    }

    expect tab.address() == "/untested?page=2"
    expect tab.is_visible("The saved mixes have 26 untested pairs.")
    expect rows_on(tab) == ["Lime + Gel|4 kg/m³ + 26 lb/bbl|Fresh water|Spud"]

    // Once its last jar has gone, a page gives way to the one before.
    _ = rig.record(:failure, rig.gel_and_lime(26, 4))
    scenarios.wait(2s)
    expect rows_on(tab).size == 25
  })
}

// ## Every match, once

const sorts = ["", "additives", "-additives", "fluid", "-fluid", "mixes", "-mixes"]

test "a search or a filter finds more than a page of jars, in any order" with scenarios, test_tabs {
  on_rig(rig => {
    save_27_mixes(rig)
    other = Mix { fluid_id: rig.brine, doses: [dose(rig.salt, 10), dose(rig.gel, 5)] }
    _ = rig.cy.send(Server.mixes.save(other, "Pill"))
    narrowing = each("search=lime", "filter=fluid:{rig.fresh}")
    for sort in sorts {
      address = "/untested?{narrowing}&sort={sort}"
      (first, second) = (column_at(rig, address, 2), column_at(rig, "{address}&page=2", 2))
      expect first.size == 25 and second.size == 2
      expect (first + second).sorted()
        == List.filled_by(27, n => "4 kg/m³ + {n + 1} lb/bbl").sorted()
    }
  })
}

// There are few of each, so that sorts have ties and searches have several matches.
type Partner = lime | oil | salt
type Title = spud | sweep
type Level = Int where 11 <= it <= 13
data Batch { in_brine: Bool, gel: Level, partner: Partner, title: Title }
type Batches = List<Batch> where it.size <= 12
type Pick = Int where 0 <= it <= 20
type Picks = List<Pick> where it.size <= 2

const search_words = [
  "GEL", "lime", "oil", "brine", "water", "spud", "sweep", "12", "7.5", "vol", "zinc",
]

// All that a jar's row says, in lower case.
fn row_for(batch: Batch, batches: [Batch]) -> Text {
  unit = ["kg/m³", "% vol", "lb/bbl"][Int(batch.partner)]
  fluid = if batch.in_brine { "kcl brine" } else { "fresh water" }
  titles =
    batches.filter(it => Batch { ..it, title: batch.title } == batch).map(it => Text(it.title.name))
  "gel {batch.gel} lb/bbl, {batch.partner.name} 7.5 {unit}, {fluid}, {titles.join(" ")}"
}

fn row_of(jar: Jar) -> Text {
  portions = [jar.first, jar.second].map(it => "{it.additive.name} {it.measure()}")
  "{portions.sorted().join(", ")}, {jar.fluid.name}, {jar.mixes.join(" ")}".lower_ascii()
}

test "the pages of any search, filter and sort have every matching jar once" (
  batches: Batches,
  picks: Picks,
  only_brine: Bool,
) with scenarios {
  on_rig(rig => {
    for batch in batches {
      partner = [rig.lime, rig.oil, rig.salt][Int(batch.partner)]
      mix = Mix {
        fluid_id: if batch.in_brine { rig.brine } else { rig.fresh },
        doses: [dose(rig.gel, whole(batch.gel)), dose(partner, 7.5)],
      }

      _ = rig.cy.send(Server.mixes.save(mix, if batch.title == :spud { "Spud" } else { "Sweep" }))
    }

    words = picks.map(pick => Text(search_words[pick % search_words.size]))
    rows = batches.filter(it => it.in_brine or not only_brine).map(it => row_for(it, batches))
    expected = Set.of(rows.filter(row => words.all(word => row.contains(word.lower_ascii()))))
    filter = if only_brine { "fluid:{rig.brine}" } else { "" }
    for sort in sorts {
      var found = List<Text>()
      for page in 1..=expected.size / 2 + 1 {
        query = Query { search: words.join(" "), filter, sort, page, page_size: 2 }
        reply = rig.cy.send(Server.backlog.list(query)).page
        expect reply.total == expected.size
        found += reply.rows.map(row_of)
      }

      expect found.size == expected.size and expected.all(row => found.has(row))
    }
  })
}
