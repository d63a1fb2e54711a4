// Reading the tests that the server sends.
import ../../share/marks { Finding }
import ../../share/materials { Additive, Fluid, Portion }
import ../../share/pairs { Pair }
import ../../src/bench { Report }

pub fn finding_of(report: Report) -> Finding {
  Finding {
    pair: Pair {
      fluid_id: report.fluid.id,
      first: report.first.dose(),
      second: report.second.dose(),
    },
    outcome: report.outcome,
    is_retired: report.retirement is not none,
  }
}

// A test may have its two additives the other way round from the screen that shows it.
pub fn portion_of(report: Report, additive: Additive) -> Portion {
  if report.first.additive.id == additive.id { report.first } else { report.second }
}

pub fn stands_in(report: Report, fluid: Fluid) -> Bool {
  report.retirement is none and report.fluid.id == fluid.id
}
