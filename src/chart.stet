// What's on record for every pair in one base fluid, at any amounts.
import server/backend { User }
import ../share/marks { Outcome }
import ../share/materials { Fluid }
import ./catalog
import ./state { BenchTest, State, pair_key }

// This leaves out retired tests.
pub data PairRecord { one_id: Text, other_id: Text, passes: Int = 0, failures: Int = 0 }

// A pair that has no tests isn't listed.
pub data Chart { fluid: Fluid, records: List<PairRecord> }

// Returns none if the catalog has no base fluids.
export query of_fluid(_: User, db: State, fluid_id: Text) -> Chart? {
  claim if db.fluids.row(fluid_id) is not none { succeeds and result?.fluid.id == fluid_id }
  claim if succeeds and result is some(shown) {
    are_true_records(db, shown.fluid.id, shown.records)
  }

  id = if db.fluids.has(fluid_id) { fluid_id } else { try usual_fluid_id(db) }
  Chart { fluid: catalog.fluid(db, id), records: records_in(db, id) }
}

// The latest test's base fluid is likely to be the one that the crew is working with.
fn usual_fluid_id(db: State) -> Text? {
  if db.tests.get(db.tests.size()) is some(latest) { return latest.pair.fluid_id }
  db.fluids.all().keys().first()
}

spec fn standing(
  rows: [(Int, BenchTest)],
  fluid_id: Str,
  ids: (Text, Text),
  outcome: Outcome,
) -> Int {
  rows.count(
    row => row.1.retirement is none
      and row.1.pair.fluid_id == fluid_id
      and row.1.is_of(ids.0, ids.1)
      and row.1.outcome == outcome
  )
}

spec fn is_true_record(rows: [(Int, BenchTest)], fluid_id: Str, record: PairRecord) -> Bool {
  record.passes == standing(rows, fluid_id, (record.one_id, record.other_id), :pass)
    and record.failures == standing(rows, fluid_id, (record.one_id, record.other_id), :failure)
}

spec fn are_true_records(db: State, fluid_id: Str, records: [PairRecord]) -> Bool {
  (every record in records { is_true_record(db.tests.entries(), fluid_id, record) })
    and every row in db.tests.entries() {
      if row.1.retirement is none and row.1.pair.fluid_id == fluid_id {
        any record in records { row.1.is_of(record.one_id, record.other_id) }
      }
    }
}

fn records_in(db: State, fluid_id: Str) -> List<PairRecord> {
  claim are_true_records(db, fluid_id, result)

  var records = Map<(Text, Text), PairRecord>()
  rows = db.tests.all().to_list()
  for done, row in rows {
    invariant every key, record in records {
      key == (record.one_id, record.other_id) and key.0 <= key.1
    }

    invariant every _, record in records { is_true_record(rows[..done], fluid_id, record) }
    invariant every i in 0..done {
      if rows[i].1.retirement is none and rows[i].1.pair.fluid_id == fluid_id {
        records.has(pair_key(rows[i].1.pair.first.additive_id, rows[i].1.pair.second.additive_id))
      }
    }

    finding = row.1.finding()
    if finding.is_retired or finding.pair.fluid_id != fluid_id { continue }
    key = pair_key(finding.pair.first.additive_id, finding.pair.second.additive_id)
    prove if not records.has(key) {
      standing(rows[..done], fluid_id, key, :pass) == 0
        and standing(rows[..done], fluid_id, key, :failure) == 0
    }

    edit record = records.get_or_insert(key, PairRecord { one_id: key.0, other_id: key.1 })
    match finding.outcome {
      :pass => record.passes += 1
      :failure => record.failures += 1
    }
  }

  records.values()
}
