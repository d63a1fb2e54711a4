// Reading the tests that the server sends.
import time
import ../../share/marks { Finding, is_old }
import ../../share/materials { Additive, Fluid, Portion }
import ../../share/pairs { Dose, Pair }
import ../../src/bench { Report }

pub fn finding_of(report: Report) -> Finding {
  // The claims about the drawing read tests through this, so only this would notice a slip here.
  claim result.outcome == report.outcome and result.is_retired == (report.retirement is not none)
  claim result.pair.fluid_id == report.fluid.id
  claim result.pair.first
    == Dose { additive_id: report.first.additive.id, amount: report.first.amount }
  claim result.pair.second
    == Dose { additive_id: report.second.additive.id, amount: report.second.amount }

  Finding {
    pair: Pair {
      fluid_id: report.fluid.id,
      first: report.first.dose(),
      second: report.second.dose(),
    },
    outcome: report.outcome,
    is_retired: report.retirement is not none,
  }
}

pub fn finding_since(report: Report, since: time.Date?) -> Finding {
  Finding { ..finding_of(report), is_old: is_old(report.tested_on, since) }
}

// A test may have its two additives the other way round from the screen that shows it.
pub fn portion_of(report: Report, additive: Additive) -> Portion {
  if report.first.additive.id == additive.id { report.first } else { report.second }
}

pub fn stands_in(report: Report, fluid: Fluid) -> Bool {
  report.retirement is none and report.fluid.id == fluid.id
}
