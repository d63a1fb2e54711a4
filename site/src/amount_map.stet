// A drawing of a pair's tests by their amounts, shaded by the mark that a pair would get at each
// point.
import ../../share/marks { Mark }
import ../../share/materials { Additive }
import ../../share/pairs { Pair, Thousandths, amount_text }
import ../../src/bench { Report }
import ./plot_claims
import ./plots { Area, Plot, Point, height, plot_of, width }

// `tests` are those that stand, in one base fluid, less any pass that's too old to count.
pub view AmountMap(tests: [Report], first: Additive, second: Additive, planned: Pair? = none) {
  live plot = plot_of(tests, first, second, planned)

  if not tests.is_empty() {
    <figure>
      <svg
        viewBox="-44 -28 464 272"
        role="img"
        aria-label="The tests below, drawn by their amounts"
      >
        for i, area in @plot.areas() key i { <Shade area={area}/> }
        <Axes limits={@plot.limits} first={first} second={second}/>
        <Markers plot={@plot}/>
      </svg>
      <figcaption>
        for mark in Mark.all { <span class="key {mark.name}">{mark.label}</span> }
        if planned is not none { <span>"◯ Your mix"</span> }
      </figcaption>
    </figure>
  }
}

view Shade(area: Area) {
  Area { mark, corner } = area

  <rect class={mark.name} x="0" y="{height - corner.y}" width="{corner.x}" height="{corner.y}"/>
}

view Axes(limits: Point, first: Additive, second: Additive) {
  <path class="axes" d="M0 0V{height}H{width}"/>
  for half in 0..=2 {
    <text x="{width * half / 2}" y="{height + 18}" text-anchor="middle">
      {amount_text(Thousandths.units(limits.x * half / 2))}
    </text>
  }
  <text class="name" x="{width}" y="{height + 38}" text-anchor="end">
    "{first.name}, {first.unit.label} →"
  </text>
  for half in 1..=2 {
    <text x="-8" y="{height - height * half / 2 + 4}" text-anchor="end">
      {amount_text(Thousandths.units(limits.y * half / 2))}
    </text>
  }
  <text class="name" x="-4" y="-14">"↑ {second.name}, {second.unit.label}"</text>
}

// Failures are drawn last, so that a pass at the same amounts can't cover one.
view Markers(plot: Plot) {
  if plot.planned is some(at) {
    <circle class="planned" cx="{at.x}" cy="{height - at.y}" r="11"/>
  }
  for i, at in plot.passes key i {
    <circle class="pass" cx="{at.x}" cy="{height - at.y}" r="5"/>
  }
  for i, at in plot.disputed_passes key i {
    <circle class="pass disputed" cx="{at.x}" cy="{height - at.y}" r="5"/>
  }
  for i, at in plot.failures key i {
    <path class="failure" d="M{at.x} {height - at.y}m-5-5 10 10m0-10-10 10"/>
  }
}
