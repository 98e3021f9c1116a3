// Finds a table's row by its key, without searching the rows.

import ./groups { Groups }
import ./totals { Row }

// A table of up to this many rows, which is its room by default, is quick to search as it is.
const most_unindexed_rows = 256

// Each lookup compares this many rows with the index, to see whether a caller has edited them.
const sampled_rows = 256

// A key's group is its row's position. An index with no keys leaves the rows to be searched.
pub type RowIndex { keys: Groups? }

// Tables are equal if they say the same, whether or not they're indexed.
RowIndex is Equal {
  fn equals(self, _other: Self) -> Bool { true }
}

// The rows' keys all differ, and have the same size.
internal fn RowIndex.new(rows: [Row]) -> RowIndex {
  if rows.size <= most_unindexed_rows { return RowIndex { keys: none } }
  var keys = Groups(rows[0].key.size, rows.size)
  for row in rows { _ = keys.find_or_add(row.key) }
  RowIndex { keys }
}

// A caller may have edited the rows since they were indexed, so at any sign of that they're
// searched.
internal fn RowIndex.find(self, key: [Int], rows: [Row]) -> Size? {
  if @keys is some(keys) and seem_unchanged(rows, keys) {
    at = try keys.find(key)
    if rows[at].key == key { return at }
  }

  rows.find_where(row => row.key == key)
}

// Compares evenly spaced rows, from the first to the last, with the keys that they had. It misses
// an edit that keeps the number of rows, and only changes keys between those that it samples. If
// that moved rows around, `find` still gets them, since it checks the row that the index gives. But
// it won't find a key that's new to the table, and of two rows that now share a key, it gives the
// one that was indexed, which may not be the first.
fn seem_unchanged(rows: [Row], keys: Groups) -> Bool {
  keys.size == rows.size and sampled_rows.all_below(step => {
    at = step * (rows.size - 1) / (sampled_rows - 1)
    rows[at].key == keys.key(at)
  })
}
