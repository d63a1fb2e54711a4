// The drawing as the page really draws it, compared with `judge`. site/src/plot_claims.stet proves
// its areas, but not which tests the drawer gives it, or how the areas become rectangles.
import test_tabs { BrowserTab, css }
import server/scenarios
import ../share/marks { Finding, Outcome, judge }
import ../share/pairs { Amount, Pair, Thousandths, amount_text }
import ./helpers/rig { Rig, on_rig }

with scenarios, test_tabs

// Tests have whole amounts, and planned pairs are halfway between, so none is on an area's edge.
type Level = Int where 1 <= it <= 4
type Twist = plain | swapped | retired | in_brine
data Jar { gel: Level, lime: Level, outcome: Outcome, twist: Twist, is_old: Bool = false }
type Jars = List<Jar> where it.size <= 5

const since = "2026-06-01"

fn halves(count: Int) -> Amount {
  Amount.of(Thousandths.units(500 * count)) else panic("too much")
}

// Lime has ten times the amounts of gel, so that the axes can't be mixed up unnoticed.
fn in_halves(rig: Rig, gel: Int, lime: Int) -> Pair {
  rig.gel_and_lime(halves(gel), halves(10 * lime))
}

fn recorded_finding(rig: Rig, jar: Jar) -> Finding {
  var pair = in_halves(rig, 2 * jar.gel, 2 * jar.lime)
  if jar.twist == :swapped { pair = pair.swapped() }
  if jar.twist == :in_brine { pair.fluid_id = rig.brine }
  day = if jar.is_old { "2026-05-31" } else { since }
  number = rig.record(jar.outcome, pair, day)
  if jar.twist == :retired { rig.retire(number) }
  Finding { pair, outcome: jar.outcome, is_retired: jar.twist == :retired, is_old: jar.is_old }
}

fn number_at(tab: BrowserTab, selector: Str, name: Str) -> Int {
  tab.attribute(css(selector), name)?.to_int() else panic("{selector} has no {name}")
}

// The class of the last rectangle that's drawn under the planned pair's ring.
fn shade_under_the_ring(tab: BrowserTab) -> Text? {
  (x, y) = (number_at(tab, "figure .planned", "cx"), number_at(tab, "figure .planned", "cy"))
  for n in reverse 1..=tab.count(css("figure rect")) {
    rect = "figure rect:nth-of-type({n})"
    (left, top) = (number_at(tab, rect, "x"), number_at(tab, rect, "y"))
    if left < x < left + number_at(tab, rect, "width")
        and top < y < top + number_at(tab, rect, "height") {
      return tab.attribute(css(rect), "class")
    }
  }

  none
}

fn expect_agreement(rig: Rig, recorded: [Finding], gel: Int, lime: Int, has_date: Bool) {
  findings = recorded.map(it => Finding { ..it, is_old: it.is_old and has_date })
  planned = in_halves(rig, 2 * gel - 1, 2 * lime - 1)
  doses = [planned.first, planned.second].map(it => "~{it.additive_id}_{amount_text(it.amount)}")
  tab = rig.cy.open_tab(
    "/?mix={rig.fresh}{doses.join("")}&since={if has_date { since } else { "" }}"
  )
  mark = judge(planned, findings).mark
  tab.click(css(".cell.{mark.name}"))
  standing = findings.filter(it => not it.is_retired and it.pair.fluid_id == rig.fresh)
  if standing.any(it => it.outcome == :failure or not it.is_old) {
    expect shade_under_the_ring(tab) == mark.name
  } else {
    expect tab.count(css("figure")) == 0
  }

  tab.close()
}

test "the shade under a pair is its mark, for any tests" (jars: Jars, gel: Level, lime: Level) {
  set_time_limit(2m)
  on_rig(rig => {
    findings = jars.map(jar => recorded_finding(rig, jar))
    for has_date in [false, true] { expect_agreement(rig, findings, gel, lime, has_date) }
  })
}

test "the shade under a pair is its mark, all over a drawing that has each one" {
  set_time_limit(2m)
  has_date = each(false, true)
  on_rig(rig => {
    findings = [
      Jar { gel: 4, lime: 1, outcome: :pass, twist: :plain, is_old: true },
      Jar { gel: 1, lime: 4, outcome: :pass, twist: :swapped, is_old: true },
      Jar { gel: 1, lime: 2, outcome: :pass, twist: :swapped },
      Jar { gel: 2, lime: 4, outcome: :failure, twist: :swapped, is_old: true },
      Jar { gel: 4, lime: 3, outcome: :failure, twist: :plain },
      Jar { gel: 1, lime: 1, outcome: :failure, twist: :retired },
      Jar { gel: 4, lime: 4, outcome: :pass, twist: :in_brine },
    ].map(jar => recorded_finding(rig, jar))

    for gel in 1..=5 {
      for lime in 1..=5 { expect_agreement(rig, findings, gel, lime, has_date) }
    }
  })
}
