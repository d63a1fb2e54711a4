// Reading the whole chart that the server sends.
import ../../share/marks { Mark, mark_for }
import ../../src/chart { PairRecord }

// Each pair's record, by the ids of its row and its column.
pub type Records = Map<(Text, Text), PairRecord>

pub fn mark_of(record: PairRecord?) -> Mark {
  mark_for((record?.passes else 0) > 0, (record?.failures else 0) > 0)
}

pub fn both_ways(records: [PairRecord]) -> Records {
  var by_ids = Map<(Text, Text), PairRecord>()
  for record in records {
    by_ids[(record.one_id, record.other_id)] = record
    by_ids[(record.other_id, record.one_id)] = record
  }

  by_ids
}
