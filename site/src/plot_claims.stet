// The drawing works out the marks in a way of its own, so this proves that it agrees with `judge`.
import ../../share/marks { Mark, judge, mark_for }
import ../../share/materials { Additive }
import ../../share/pairs { Pair }
import ../../src/bench { Report }
import ./plots { Area, Plot, Point, height, place, plot_of, width }
import ./reports { finding_of, portion_of }

spec fn is_inside(at: Point, corner: Point) -> Bool { at.x < corner.x and at.y < corner.y }

// The mark of the uppermost area at a place. An area doesn't include its top and right edges.
spec fn shade_at(areas: [Area], at: Point) -> Mark? {
  areas.last_where(area => is_inside(at, area.corner))?.mark
}

spec fn amounts_of(pair: Pair) -> Point {
  Point { x: pair.first.amount.units, y: pair.second.amount.units }
}

spec fn place_of(report: Report, first: Additive, second: Additive, limits: Point) -> Point {
  place(
    Point { x: portion_of(report, first).amount.units, y: portion_of(report, second).amount.units },
    limits,
  )
}

spec fn is_in_line(one: Point, other: Point) -> Bool { one.x == other.x or one.y == other.y }

spec fn stands_for(report: Report, first: Additive, second: Additive, plan: Pair) -> Bool {
  report.retirement is none
    and report.fluid.id == plan.fluid_id
    and first.id != second.id
    and (plan.first.additive_id, plan.second.additive_id) == (first.id, second.id)
    and finding_of(report).pair.has_same_additives(plan)
}

// `tried` is any plan that's within the axes, and not only the one that's drawn.
pub proof fn the_shading_agrees_with_the_marks(
  tests: [Report],
  first: Additive,
  second: Additive,
  planned: Pair?,
  tried: Pair,
) {
  spec plot = plot_of(tests, first, second, planned)

  require every report in tests { stands_for(report, first, second, tried) }
  require is_inside(amounts_of(tried), plot.limits)

  spec at = place(amounts_of(tried), plot.limits)
  spec shade = shade_at(plot.areas(), at)
  spec mark = judge(tried, tests.map(finding_of)).mark

  // Places are rounded, so one that's in line with a test may stand for amounts on both sides of
  // it.
  spec is_on_an_edge = any report in tests {
    is_in_line(at, place_of(report, first, second, plot.limits))
  }

  claim is_on_an_edge or shade == mark

  // Even there, the drawing never looks safer than the mark.
  claim if shade == :passed { mark == :passed }
  claim if mark is :failed | :disputed { shade is some(:failed | :disputed) }

  spec shows_pass = any report in tests {
    report.outcome == :pass and is_inside(at, place_of(report, first, second, plot.limits))
  }

  spec shows_failure = any report in tests {
    report.outcome == :failure and not is_inside(at, place_of(report, first, second, plot.limits))
  }

  spec has_pass = any report in tests { finding_of(report).bearing_on(tried) == :covers }
  spec has_failure = any report in tests { finding_of(report).bearing_on(tried) == :counts_against }
  prove shows_pass == any pass in plot.passes { is_inside(at, pass) }
  prove shows_failure == any failure in plot.failures { not is_inside(at, failure) }
  prove shade == mark_for(shows_pass, shows_failure) by { layers_give_each_mark(plot, at) }
  prove mark == mark_for(has_pass, has_failure)
  prove every report in tests {
    is_drawn_truly(report, tried, at, place_of(report, first, second, plot.limits))
  } by {
    each_test_is_drawn_truly(report, first, second, tried, plot.limits)
  }

  prove if shows_pass { has_pass }
  prove if has_failure { shows_failure }
}

proof fn layers_give_each_mark(plot: Plot, at: Point) {
  require 0 <= at.x < width and 0 <= at.y < height

  spec has_pass = any pass in plot.passes { is_inside(at, pass) }
  spec has_failure = any failure in plot.failures { not is_inside(at, failure) }
  claim shade_at(plot.areas(), at) == mark_for(has_pass, has_failure)
}

spec fn is_drawn_truly(report: Report, tried: Pair, at: Point, placed: Point) -> Bool {
  bearing = finding_of(report).bearing_on(tried)
  is_pass = report.outcome == :pass
  if is_inside(at, placed) {
    return bearing == if is_pass { :covers } else { :stronger_failure }
  }

  if not is_in_line(at, placed) {
    return bearing == if is_pass { :weaker_pass } else { :counts_against }
  }

  bearing != if is_pass { :counts_against } else { :covers }
}

proof fn each_test_is_drawn_truly(
  report: Report,
  first: Additive,
  second: Additive,
  tried: Pair,
  limits: Point,
) {
  require stands_for(report, first, second, tried) and limits.x > 0 and limits.y > 0

  claim is_drawn_truly(
    report,
    tried,
    place(amounts_of(tried), limits),
    place_of(report, first, second, limits),
  )
}
