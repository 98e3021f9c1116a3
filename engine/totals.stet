// One probe's running totals. Each core has its own counts, but they share one table of keys, so
// that a group is either counted on every core or dropped on every core.

import ../events { Count }
import ./groups { Groups }

pub data Shape { cores: Count, key_width: Size, max_groups: Count }

pub type Totals {
  shape: Shape,
  groups: Groups,
  counts: List<Int>,  // All of the first core's groups, and then the second's, and so on.
}

// The events that had one key.
pub data Row { key: List<Int>, count: Int, count_by_core: List<Int> }

pub fn Shape.bytes_needed(self) -> i128 {
  groups.bytes_needed(@key_width, @max_groups) + 8 * i128(@cores) * @max_groups
}

pub fn Totals.new(shape: Shape) -> Totals {
  Totals {
    shape,
    groups: Groups(shape.key_width, shape.max_groups),
    counts: List.filled(shape.cores * shape.max_groups, 0),
  }
}

// Adds an event, given its probe's results. Returns false if there's no room for its key.
pub inline fn Totals.add(edit self, core: Size, results: [Int]) -> Bool {
  group = @groups.find_or_add(results[..@shape.key_width]) else return false
  @counts[@cell(core, group)] += 1
  true
}

fn Totals.cell(self, core: Size, group: Size) -> Size { core * @shape.max_groups + group }

// Merges the cores. The busiest group comes first, and ties are in order of key.
pub fn Totals.rows(self) -> List<Row> {
  var rows = List.filled_by(@groups.size, group => @row(group))
  rows.sort_by(row => (-row.count, row.key[..]))
  rows
}

fn Totals.row(self, group: Size) -> Row {
  count_by_core = List.filled_by(@shape.cores, core => @counts[@cell(core, group)])
  Row { key: copy @groups.key(group), count: count_by_core.sum(), count_by_core }
}
