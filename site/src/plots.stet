// Where the drawing of a pair's tests puts each one, and how it's shaded. plot_claims.stet proves
// that the shading agrees with the marks.
import ../../share/mark_claims { has_failure, is_two_additives }
import ../../share/marks { Failures, Mark }
import ../../share/materials { Additive }
import ../../share/pairs { Amount, Pair }
import ../../src/bench { Report }
import ./reports { finding_of, portion_of }

// The size of the plot, in the drawing's own units.
pub const width = 400
pub const height = 200

// Two amounts in thousandths, or a place in the plot, measured from its bottom left corner.
pub data Point { x: Int, y: Int }

fn amounts(first: Amount, second: Amount) -> Point { Point { x: first.units, y: second.units } }

// `limits` has the amounts at which the axes end, and `passes` only those that aren't disputed.
pub data Plot {
  limits: Point,
  passes: List<Point>,
  disputed_passes: List<Point>,
  failures: List<Point>,
  planned: Point?,
}

pub fn plot_of(tests: [Report], first: Additive, second: Additive, planned: Pair?) -> Plot {
  // So the claims about the shading are about the pair that's drawn, too.
  claim if planned is some(pair) {
    spec point = amounts(pair.first.amount, pair.second.amount)
    point.x < result.limits.x
      and point.y < result.limits.y
      and result.planned == place(point, result.limits)
  }

  passes = points_of(passes_in(tests, are_disputed: false), first, second)
  disputed_passes = points_of(passes_in(tests, are_disputed: true), first, second)
  failures = points_of(tests.filter(it => it.outcome == :failure), first, second)
  planned_point = planned.map(pair => amounts(pair.first.amount, pair.second.amount))
  var all = passes + disputed_passes + failures
  if planned_point is some(point) { all.push(point) }

  limits = Point { x: axis_end(all.map(it => it.x)), y: axis_end(all.map(it => it.y)) }
  Plot {
    limits,
    passes: passes.map(it => place(it, limits)),
    disputed_passes: disputed_passes.map(it => place(it, limits)),
    failures: failures.map(it => place(it, limits)),
    planned: planned_point.map(it => place(it, limits)),
  }
}

// This goes by the amounts, since two that differ can be rounded to one place.
fn passes_in(tests: [Report], are_disputed: Bool) -> List<Report> {
  spec findings = tests.map(finding_of)
  spec are_of_one_pair = every one in findings {
    is_two_additives(one.pair) and every other in findings {
      one.pair.fluid_id == other.pair.fluid_id and one.pair.has_same_additives(other.pair)
    }
  }

  claim if are_of_one_pair {
    result == tests.filter(it => {
      it.outcome == :pass and has_failure(finding_of(it).pair, findings) == are_disputed
    })
  }

  any_test = tests.first() else return []
  failures = Failures.of(finding_of(any_test).pair, tests.map(finding_of))
  tests.filter(it => {
    it.outcome == :pass and failures.count_against(finding_of(it).pair) == are_disputed
  })
}

fn points_of(tests: [Report], first: Additive, second: Additive) -> List<Point> {
  tests.map(it => amounts(portion_of(it, first).amount, portion_of(it, second).amount))
}

// Returns a round number above them all, whose half is round too.
fn axis_end(values: [Int]) -> Int {
  claim every value in values { value < result }

  highest = values.max() else 0
  var power = 10
  while power * 10 <= highest { power *= 10 }
  power * ([1, 2, 3, 4, 6, 8].first_where(digit => digit * power > highest) else 10)
}

pub fn place(point: Point, limits: Point) -> Point {
  Point { x: point.x * width / limits.x, y: point.y * height / limits.y }
}

// No failure counts against a pair that's below and to the left of this.
fn Plot.clear_corner(self) -> Point {
  Point {
    x: @failures.map(it => it.x).min() else width,
    y: @failures.map(it => it.y).min() else height,
  }
}

// A rectangle that reaches from the plot's bottom left to `corner`.
pub data Area { mark: Mark, corner: Point }

// Each area is drawn over those before it.
pub fn Plot.areas(self) -> List<Area> {
  var areas: List<Area> = [Area { mark: :failed, corner: Point { x: width, y: height } }]
  areas += @disputed_passes.map(pass => Area { mark: :disputed, corner: pass })
  areas.push(Area { mark: :untested, corner: @clear_corner() })
  areas += @passes.map(pass => Area { mark: :passed, corner: pass })
  areas
}
