// Finds a table's row by its key, without searching the rows.

import ./groups { Groups }
import ./totals { Row }

// A key's group is its row's position. An index with no keys leaves the rows to be searched.
pub type RowIndex { keys: Groups? }

// Tables are equal if they say the same, whether or not they're indexed.
RowIndex is Equal {
  fn equals(self, _other: Self) -> Bool { true }
}

// The rows' keys all differ, and have the same size.
internal fn RowIndex.new(rows: [Row]) -> RowIndex {
  first = rows.first() else return RowIndex { keys: none }
  var keys = Groups(first.key.size, rows.size)
  for row in rows { _ = keys.find_or_add(row.key) }
  RowIndex { keys }
}

// A caller may have edited the rows since they were indexed. So they're searched if their number,
// the first one's key or the key that was found isn't what it was.
internal fn RowIndex.find(self, key: [Int], rows: [Row]) -> Size? {
  if @keys is some(keys) and keys.size == rows.size and keys.key(0) == rows[0].key {
    at = try keys.find(key)
    if rows[at].key == key { return at }
  }

  rows.find_where(row => row.key == key)
}
