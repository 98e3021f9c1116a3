// One probe's running totals. Each core has its own counts, but they share one table of keys, so
// that a group is either counted on every core or dropped on every core.

import ../events { Count }
import ./groups { Groups }
import ./heap { block_bytes }
import ./histogram { Histogram, Scale }

// Without a scale, the events are only counted.
pub data Shape { cores: Count, key_width: Size, max_groups: Count, scale: Scale? = none }

type Summary { min: Int = Int.max_value(), max: Int = Int.min_value(), sum: i128 = 0 }

const summary_bytes = 32

pub type Totals {
  shape: Shape,
  groups: Groups,

  // These have a cell for each core and group: all of the first core's, then the second's, and so
  // on. The last two are empty if there's no scale, and in `buckets` a cell is a run of counts.
  counts: List<Int>,
  summaries: List<Summary>,
  buckets: List<Int>,
}

// The events that had one key.
pub data Row {
  key: List<Int>,
  count: Int,
  count_by_core: List<Int>,
  histogram: Histogram? = none,
  labels: List<Text> = [],  // The key as it's shown, with functions by name.
}

pub fn Shape.bytes_needed(self) -> i128 {
  cells = i128(@cores) * @max_groups
  counting = groups.bytes_needed(@key_width, @max_groups) + block_bytes(8 * cells)
  scale = @scale else return counting
  counting + block_bytes(summary_bytes * cells) + block_bytes(8 * cells * scale.bucket_count())
}

// How many of a probe's results `Totals.add` reads.
pub fn Shape.result_count(self) -> Size { @key_width + Int(@scale is not none) }

pub fn Totals.new(shape: Shape) -> Totals {
  cells = shape.cores * shape.max_groups
  Totals {
    shape,
    groups: Groups(shape.key_width, shape.max_groups),
    counts: List.filled(cells, 0),
    summaries: if shape.scale is none { [] } else { List.filled(cells, Summary {}) },
    buckets: if shape.scale is some(scale) {
      List.filled(cells * scale.bucket_count(), 0)
    } else {
      []
    },
  }
}

// Adds an event, given its probe's results, which are its key and then any histogram's value.
// Returns false if there's no room for its key.
pub inline fn Totals.add(edit self, core: Size, results: [Int]) -> Bool {
  group = @groups.find_or_add(results[..@shape.key_width]) else return false
  cell = @cell(core, group)
  @counts[cell] += 1
  if @shape.scale is some(scale) {
    value = results[@shape.key_width]
    @summaries[cell].merge(Summary { min: value, max: value, sum: value })
    @buckets[cell * scale.bucket_count() + scale.bucket_of(value)] += 1
  }

  true
}

inline fn Summary.merge(edit self, other: Summary) {
  @min = min(@min, other.min)
  @max = max(@max, other.max)
  @sum += other.sum
}

fn Totals.cell(self, core: Size, group: Size) -> Size { core * @shape.max_groups + group }

// Merges the cores. The busiest group comes first, and ties are in order of key.
pub fn Totals.rows(self) -> List<Row> {
  var rows = List.filled_by(@groups.size, group => @row(group))
  rows.sort_by(row => (-row.count, row.key[..]))
  rows
}

fn Totals.row(self, group: Size) -> Row {
  count_by_core = List.filled_by(@shape.cores, core => @counts[@cell(core, group)])
  Row {
    key: copy @groups.key(group),
    count: count_by_core.sum(),
    count_by_core,
    histogram: @histogram(group),
  }
}

fn Totals.histogram(self, group: Size) -> Histogram? {
  scale = try @shape.scale
  cells = List.filled_by(@shape.cores, core => @cell(core, group))
  var all = Summary {}
  for cell in cells { all.merge(@summaries[cell]) }

  var histogram = Histogram { min: all.min, max: all.max, sum: all.sum, buckets: [] }
  for position in scale.bucket_of(all.min)..=scale.bucket_of(all.max) {
    count = cells.sum(cell => @buckets[cell * scale.bucket_count() + position])
    histogram.buckets.push(scale.bucket(position, count))
  }

  histogram
}
