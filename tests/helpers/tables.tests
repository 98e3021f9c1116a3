// Short ways to say what a table has.

import probes { Reason, Table }

// Its name, and how many events had each fate. Any but `counted` is left out if none had it.
pub fn heading(shown: Table) -> Text { shown.text().lines()[0] }

// Each row's merchant and its longest time.
pub fn longest(shown: Table) -> List<(Int, Int?)> {
  shown.rows.map(row => (row.key[0], row.histogram?.max))
}

// The reason for each event that was dropped, in the order that reasons are printed.
pub fn drops(shown: Table) -> List<Reason> {
  Reason.all.flat_map(reason => List.filled(shown.ledger.dropped_for(reason), reason))
}
