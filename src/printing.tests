// What a chart or a grid looks like in print, for any catalog. test/printing.py has real sheets.
import calls { Seen }
import test_tabs { BrowserTab, css }
import server/scenarios
import ../share/materials { Name }
import ../share/pairs { Pair }
import ./catalog
import ./helpers/rig { on_rig }

with scenarios, test_tabs

// In pixels, what's left of A4's shorter side inside margins of half an inch.
const paper_side = 697

// Names are of the widest letter, in words of any length, so that they wrap as badly as they can.
type Length = Int where 4 <= it <= 60
data Shape { length: Length, word: Length }
type Shapes = List<Shape> where it.size <= 3
type Count = Int where 0 <= it <= 30

fn Shape.name(self, number: Int) -> Name {
  text = "{number}{"{"W".repeat(@word)} ".repeat(15)}".first_bytes(@length).trim()
  Name.of(text) else panic("it's short enough")
}

// Every square is in a table that fits on a sheet either way up, and names its base fluid.
fn expect_whole_in_print(tab: BrowserTab, fluid: Str) {
  squares = css("table .toned")
  on_screen = (tab.texts(squares).sorted(), Set.of(tab.texts(css("th"))))
  tab.resize(paper_side, paper_side)
  tab.set_printing(true)
  expect (tab.texts(squares).sorted(), Set.of(tab.texts(css("th")))) == on_screen
  expect tab.bounding_boxes(squares).all(it => it.x >= 0 and it.x + it.width <= F64(paper_side))
  expect not tab.overflows_horizontally(css("th"))

  tables = tab.bounding_boxes(css("table"))
  expect tables.all(it => it.height <= F64(paper_side))
  expect tab.texts(css("table")).count(it => it.contains(fluid)) == tables.size
}

fn print_both(count: Count, shapes: [Shape], fluid_shape: Shape) {
  on_rig(rig => {
    fluid = fluid_shape.name(0)
    fluid_id = rig.lead.send(Server.catalog.add_fluid(fluid))

    // Without these, the smallest chart has just two additives.
    for unused in rig.lead.send(Server.catalog.list()).additives {
      if unused.name is "Oil" | "Salt" {
        rig.lead.send(Server.catalog.remove_additive(Seen.of(unused)))
      }
    }

    var ids: List<Text> = [rig.gel, rig.lime]
    for n in 0..count {
      ids.push(rig.add((shapes.get(n % 3) else Shape { length: 9, word: 4 }).name(n)))
    }

    _ = rig.record(:pass, Pair { ..rig.gel_and_lime(2, 2), fluid_id })
    _ = rig.record(:failure, Pair { ..rig.gel_and_lime(3, 3), fluid_id })
    mix = ids[..min(ids.size, 20)].map(id => "~{id}_2").join("")
    for address in ["/chart?fluid={fluid_id}", "/?mix={fluid_id}{mix}"] {
      expect_whole_in_print(rig.cy.open_tab(address), fluid)
    }
  })
}

test "a printed chart or grid has every square of the screen's, in tables that fit on a sheet" (
  count: Count,
  shapes: Shapes,
  fluid_shape: Shape,
) {
  set_time_limit(3m)
  print_both(count, shapes, fluid_shape)
}

test "a printed chart or grid has room for the longest names" {
  set_time_limit(3m)
  shape = Shape { length: each(24, 60), word: 8 }
  print_both(18, [shape, shape, shape], shape)
}

test "a square's open drawer is printed in place of the grid or the chart" {
  on_rig(rig => {
    _ = rig.record(:failure, rig.gel_and_lime(20, 2))
    tab = rig.cy.open_tab(each("/chart", "/?mix={rig.fresh}~{rig.gel}_20~{rig.lime}_2"))
    tab.click(css("tbody tr:first-child button.failed"))
    tab.set_printing(true)
    expect tab.texts(css(".reports a")).size == 1 and tab.texts(css(".printed")).is_empty()
  })
}
