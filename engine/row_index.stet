// Finds a table's row by its key, without searching the rows.

import ./groups { Groups }
import ./totals { Row }

// Each lookup can afford to read this many rows, which is a table's room by default.
const few_rows = 256

// A key's group is its row's position. An index with no keys leaves the rows to be searched.
pub type RowIndex { keys: Groups? }

// Tables are equal if they say the same, whether or not they're indexed.
RowIndex is Equal {
  fn equals(self, _other: Self) -> Bool { true }
}

// The rows' keys all differ, and have the same size.
internal fn RowIndex.new(rows: [Row]) -> RowIndex {
  if rows.size <= few_rows { return RowIndex { keys: none } }
  var keys = Groups(rows[0].key.size, rows.size)
  for row in rows { _ = keys.find_or_add(row.key) }
  RowIndex { keys }
}

// A caller may have edited the rows since they were indexed, so at any sign of that they're
// searched.
internal fn RowIndex.find(self, key: [Int], rows: [Row]) -> Size? {
  if @keys is some(keys) and seem_unchanged(rows, keys) {
    at = try keys.find(key)
    if rows[at].key == key { return at }
  }

  rows.find_where(row => row.key == key)
}

// Compares evenly spaced rows, from the first to the last, with the keys that they had.
fn seem_unchanged(rows: [Row], keys: Groups) -> Bool {
  keys.size == rows.size and few_rows.all_below(step => {
    at = step * (rows.size - 1) / (few_rows - 1)
    rows[at].key == keys.key(at)
  })
}
