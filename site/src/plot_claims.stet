// The drawing works out the marks in a way of its own, so this proves that it agrees with `judge`.
import ../../share/mark_claims { has_failure, is_covering_pass, is_relevant_failure }
import ../../share/marks { Mark, judge }
import ../../share/materials { Additive }
import ../../share/pairs { Pair }
import ../../src/bench { Report }
import ./plots { Area, Plot, Point, height, place, plot_of, width }
import ./reports { finding_of, portion_of }

spec fn is_inside(at: Point, corner: Point) -> Bool { at.x < corner.x and at.y < corner.y }

// The mark of the uppermost area at a place. An area doesn't include its top and right edges.
spec fn shade_at(areas: [Area], at: Point) -> Mark? {
  areas.last_where(area => is_inside(at, area.corner))?.mark
}

spec fn amounts_of(pair: Pair) -> Point {
  Point { x: pair.first.amount.units, y: pair.second.amount.units }
}

spec fn place_of(report: Report, first: Additive, second: Additive, limits: Point) -> Point {
  place(
    Point { x: portion_of(report, first).amount.units, y: portion_of(report, second).amount.units },
    limits,
  )
}

spec fn is_in_line(one: Point, other: Point) -> Bool { one.x == other.x or one.y == other.y }

spec fn stands_for(report: Report, first: Additive, second: Additive, planned: Pair) -> Bool {
  report.retirement is none
    and report.fluid.id == planned.fluid_id
    and first.id != second.id
    and (planned.first.additive_id, planned.second.additive_id) == (first.id, second.id)
    and finding_of(report).pair.has_same_additives(planned)
}

// `tried` is any pair that's within the axes, and not only the one that's drawn.
pub proof fn the_shading_agrees_with_the_marks(
  tests: [Report],
  first: Additive,
  second: Additive,
  planned: Pair?,
  tried: Pair,
) {
  spec plot = plot_of(tests, first, second, planned)

  require every report in tests { stands_for(report, first, second, tried) }
  require is_inside(amounts_of(tried), plot.limits)

  spec at = place(amounts_of(tried), plot.limits)
  spec shade = shade_at(plot.areas(), at)
  spec mark = judge(tried, tests.map(finding_of)).mark

  // Places are rounded, so one that's in line with a test may stand for amounts on both sides of
  // it.
  spec is_on_an_edge = any report in tests {
    is_in_line(at, place_of(report, first, second, plot.limits))
  }

  claim is_on_an_edge or shade == mark

  // Even there, the drawing never looks safer than the mark.
  claim if shade == :passed { mark == :passed }
  claim if mark is :failed | :disputed { shade is some(:failed | :disputed) }

  spec findings = tests.map(finding_of)
  spec shows_pass = any report in tests {
    report.outcome == :pass
      and not has_failure(finding_of(report).pair, findings)
      and is_inside(at, place_of(report, first, second, plot.limits))
  }

  spec shows_disputed_pass = any report in tests {
    report.outcome == :pass
      and has_failure(finding_of(report).pair, findings)
      and is_inside(at, place_of(report, first, second, plot.limits))
  }

  spec shows_failure = any report in tests {
    report.outcome == :failure and not is_inside(at, place_of(report, first, second, plot.limits))
  }

  prove shows_pass == any pass in plot.passes { is_inside(at, pass) }
  prove shows_disputed_pass == any pass in plot.disputed_passes { is_inside(at, pass) }
  prove shows_failure == any failure in plot.failures { not is_inside(at, failure) }
  layers_give_each_mark(plot, at)
  if not tests.is_empty() { mark_claims.each_mark_means_what_it_says(tried, findings) }
  prove every report in tests {
    is_drawn_truly(report, tried, at, place_of(report, first, second, plot.limits))
  } by {
    each_test_is_drawn_truly(report, first, second, tried, plot.limits)
  }
}

proof fn layers_give_each_mark(plot: Plot, at: Point) {
  require 0 <= at.x < width and 0 <= at.y < height

  spec shade = shade_at(plot.areas(), at)
  claim if any pass in plot.passes { is_inside(at, pass) } {
    shade == :passed
  } else if every failure in plot.failures { is_inside(at, failure) } {
    shade == :untested
  } else if any pass in plot.disputed_passes { is_inside(at, pass) } {
    shade == :disputed
  } else {
    shade == :failed
  }
}

spec fn is_drawn_truly(report: Report, tried: Pair, at: Point, placed: Point) -> Bool {
  covers = is_covering_pass(finding_of(report), tried)
  counts_against = is_relevant_failure(finding_of(report), tried)
  is_pass = report.outcome == :pass
  if is_inside(at, placed) { return covers == is_pass and not counts_against }
  is_in_line(at, placed) or (not covers and counts_against != is_pass)
}

proof fn each_test_is_drawn_truly(
  report: Report,
  first: Additive,
  second: Additive,
  tried: Pair,
  limits: Point,
) {
  require stands_for(report, first, second, tried) and limits.x > 0 and limits.y > 0

  claim is_drawn_truly(
    report,
    tried,
    place(amounts_of(tried), limits),
    place_of(report, first, second, limits),
  )
}
