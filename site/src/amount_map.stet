// A drawing of a pair's tests by their amounts, shaded by the mark that a plan would get at each
// point.
import ../../share/marks { Mark, Outcome }
import ../../share/materials { Additive }
import ../../share/pairs { Amount, Pair, Thousandths, amount_text }
import ../../src/bench { Report }
import ./reports { portion_of }

// The size of the plot, in the drawing's own units.
const width = 400
const height = 200

// Two amounts in thousandths, or a place in the plot, measured from its bottom left corner.
data Point { x: Int, y: Int }

fn amounts(first: Amount, second: Amount) -> Point { Point { x: first.units, y: second.units } }

// `limits` has the amounts at which the axes end.
data Plot { limits: Point, passes: List<Point>, failures: List<Point>, plan: Point? }

fn plot_of(tests: [Report], first: Additive, second: Additive, planned: Pair?) -> Plot {
  passes = points_of(tests, :pass, first, second)
  failures = points_of(tests, :failure, first, second)
  plan = planned.map(pair => amounts(pair.first.amount, pair.second.amount))
  var all = passes + failures
  if plan is some(point) { all.push(point) }

  limits = Point { x: axis_end(all.map(it => it.x)), y: axis_end(all.map(it => it.y)) }
  Plot {
    limits,
    passes: passes.map(it => place(it, limits)),
    failures: failures.map(it => place(it, limits)),
    plan: plan.map(it => place(it, limits)),
  }
}

fn points_of(tests: [Report], outcome: Outcome, first: Additive, second: Additive) -> List<Point> {
  tests
    .filter(it => it.outcome == outcome)
    .map(it => amounts(portion_of(it, first).amount, portion_of(it, second).amount))
}

// Returns a round number above them all, whose half is round too.
fn axis_end(values: [Int]) -> Int {
  highest = values.max() else 0
  var power = 10
  while power * 10 <= highest { power *= 10 }
  power * ([1, 2, 3, 4, 6, 8].first_where(digit => digit * power > highest) else 10)
}

fn place(point: Point, limits: Point) -> Point {
  Point { x: point.x * width / limits.x, y: point.y * height / limits.y }
}

// No failure counts against a plan that's below and to the left of this.
fn Plot.clear_corner(self) -> Point {
  Point {
    x: @failures.map(it => it.x).min() else width,
    y: @failures.map(it => it.y).min() else height,
  }
}

// `tests` are those that stand, in one base fluid.
pub view AmountMap(tests: [Report], first: Additive, second: Additive, planned: Pair? = none) {
  live plot = plot_of(tests, first, second, planned)

  if not tests.is_empty() {
    <figure>
      <svg
        viewBox="-44 -28 464 272"
        role="img"
        aria-label="The tests below, drawn by their amounts"
      >
        <Shading plot={@plot}/>
        <Axes limits={@plot.limits} first={first} second={second}/>
        <Markers plot={@plot}/>
      </svg>
      <figcaption>
        for mark in Mark.all { <span class="key {mark.name}">{mark.label}</span> }
        if planned is not none { <span>"◯ Your mix"</span> }
      </figcaption>
    </figure>
  }
}

// Each layer covers part of the one before.
view Shading(plot: Plot) {
  live clear = plot.clear_corner()

  <Area mark={:failed} corner={Point { x: width, y: height }}/>
  for i, pass in plot.passes key i { <Area mark={:disputed} corner={pass}/> }
  <Area mark={:untested} corner={@clear}/>
  for i, pass in plot.passes key i {
    <Area mark={:passed} corner={Point { x: min(pass.x, @clear.x), y: min(pass.y, @clear.y) }}/>
  }
}

view Area(mark: Mark, corner: Point) {
  <rect class={mark.name} x="0" y="{height - corner.y}" width="{corner.x}" height="{corner.y}"/>
}

view Axes(limits: Point, first: Additive, second: Additive) {
  <path class="axes" d="M0 0V{height}H{width}"/>
  for half in 0..=2 {
    <text x="{width * half / 2}" y="{height + 18}" text-anchor="middle">
      {amount_text(Thousandths.units(limits.x * half / 2))}
    </text>
  }
  <text class="name" x="{width}" y="{height + 38}" text-anchor="end">
    "{first.name}, {first.unit.label} →"
  </text>
  for half in 1..=2 {
    <text x="-8" y="{height - height * half / 2 + 4}" text-anchor="end">
      {amount_text(Thousandths.units(limits.y * half / 2))}
    </text>
  }
  <text class="name" x="-4" y="-14">"↑ {second.name}, {second.unit.label}"</text>
}

// Failures are drawn last, so that a pass at the same amounts can't cover one.
view Markers(plot: Plot) {
  if plot.plan is some(at) {
    <circle class="plan" cx="{at.x}" cy="{height - at.y}" r="11"/>
  }
  for i, at in plot.passes key i {
    <circle class="pass" cx="{at.x}" cy="{height - at.y}" r="5"/>
  }
  for i, at in plot.failures key i {
    <path class="failure" d="M{at.x} {height - at.y}m-5-5 10 10m0-10-10 10"/>
  }
}
