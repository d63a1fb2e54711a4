// What's on record for every pair in one base fluid, at any amounts.
import server/backend { User }
import ../share/materials { Fluid }
import ./catalog
import ./state { State, pair_key }

// This leaves out retired tests.
pub data PairRecord { one_id: Text, other_id: Text, passes: Int = 0, failures: Int = 0 }

// A pair that has no tests isn't listed.
pub data Chart { fluid: Fluid, records: List<PairRecord> }

// Returns none if the catalog has no base fluids.
export query of_fluid(_: User, db: State, fluid_id: Text) -> Chart? {
  id = if db.fluids.has(fluid_id) { fluid_id } else { try usual_fluid_id(db) }
  Chart { fluid: catalog.fluid(db, id), records: records_in(db, id) }
}

// The latest test's base fluid is likely to be the one that the crew is working with.
fn usual_fluid_id(db: State) -> Text? {
  if db.tests.get(db.tests.size()) is some(latest) { return latest.pair.fluid_id }
  db.fluids.all().keys().first()
}

fn records_in(db: State, fluid_id: Str) -> List<PairRecord> {
  var records = Map<(Text, Text), PairRecord>()
  for row in db.tests.all() {
    finding = row.value().finding()
    if finding.is_retired or finding.pair.fluid_id != fluid_id { continue }
    key = pair_key(finding.pair.first.additive_id, finding.pair.second.additive_id)
    edit record = records.get_or_insert(key, PairRecord { one_id: key.0, other_id: key.1 })
    match finding.outcome {
      :pass => record.passes += 1
      :failure => record.failures += 1
    }
  }

  records.values()
}
