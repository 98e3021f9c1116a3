// A copy of a tracer's results, with the cores merged.

import ./ledger { Ledger }
import ./totals { Row }

// One probe's results. The busiest row comes first, and ties are in order of key.
pub data Table { name: Text, titles: List<Text>, rows: List<Row>, ledger: Ledger }

// The tables are in the order that their probes were attached.
pub data Snapshot {
  tables: List<Table>,

  // Events that the machine had between those that the tracer was shown. They're in no ledger.
  missed_events: Int,
}

pub fn Snapshot.table(self, name: Str) -> read Table? {
  from self

  @tables.first_where(each => each.name == name)
}

pub fn Table.row(self, key: [Int] = []) -> read Row? {
  from self

  @rows.first_where(row => row.key == key)
}
