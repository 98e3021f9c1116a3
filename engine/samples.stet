// What a table's rows ought to say, given a list of all the events that were counted. Only proofs
// keep that list.

import ./totals { Row }

// The value is the histogram's, or 0 if there's none.
pub spec data Sample { core: Int, key: List<Int>, value: Int }

pub spec fn with_key(samples: [Sample], key: [Int]) -> [Sample] {
  samples.filter(sample => sample.key == key)
}

pub spec fn on_core(samples: [Sample], core: Int) -> [Sample] {
  samples.filter(sample => sample.core == core)
}

// The row has each of these samples once, under its own core.
pub spec fn is_row_of(row: Row, samples: [Sample], cores: Int) -> Bool {
  row.count == samples.size
    and row.count_by_core.size == cores
    and every core in 0..cores { row.count_by_core[core] == on_core(samples, core).size }
}

// There's one row for each key that a sample has, and no other.
pub spec fn are_rows_of(rows: [Row], samples: [Sample], cores: Int) -> Bool {
  rows.sum(row => row.count) == samples.size
    and (every row in rows {
      row.count > 0 and is_row_of(row, with_key(samples, row.key), cores)
    })
    and (every sample in samples { rows.count(row => row.key == sample.key) == 1 })
}

pub proof fn cores_add_up(samples: [Sample], counts: [Int]) {
  require every core, count in counts { count == on_core(samples, core).size }
  claim counts.sum() == samples.count(sample => 0 <= sample.core < counts.size)

  if counts.size > 0 { cores_add_up(samples, counts[..counts.size - 1]) }
}

pub proof fn rows_add_up(samples: [Sample], rows: [Row]) {
  require every later in 0..rows.size {
    every at in 0..later { rows[at].key != rows[later].key }
  }

  require every row in rows { row.count == with_key(samples, row.key).size }
  claim rows.sum(row => row.count)
    == samples.count(sample => rows.any(row => row.key == sample.key))

  if rows.size > 0 { rows_add_up(samples, rows[..rows.size - 1]) }
}
