// One probe's running totals. Each core has its own counts, but they share one table of keys, so
// that a group is either counted on every core or dropped on every core.

import ../events { Count }
import ./groups { Groups }
import ./heap { block_bytes }
import ./histogram { Bucket, Histogram, Scale, buckets_are_in_order }
import ./spec/samples {
  Sample, are_rows_of, has_room_for, in_bucket, keys_of, is_histogram_of, is_row_of, on_core,
  with_key,
}

part proofs/totals

// Without a scale, the events are only counted.
pub data Shape { cores: Count, key_width: Size, max_groups: Count, scale: Scale? = none }

type Summary { min: Int = Int.max_value(), max: Int = Int.min_value(), sum: i128 = 0 }

const summary_bytes = 32

pub type Totals {
  pub readonly shape: Shape,
  groups: Groups,

  // These have a cell for each core and group: all of the first core's, then the second's, and so
  // on. The last two are empty if there's no scale, and in `buckets` a cell is a run of counts.
  counts: List<Int>,
  summaries: List<Summary>,
  buckets: List<Int>,

  pub readonly samples: ProofOnly<List<Sample>>,  // Every event that has been added.
}
  claim @groups.capacity == @shape.max_groups and @groups.width == @shape.key_width
  claim every sample in @samples {
    0 <= sample.core < @shape.cores and @groups.known.has(sample.key)
  }
  claim @groups.known == keys_of(@samples)
  claim every key in @groups.known { with_key(@samples, key).size > 0 }

  // Each cell counts the events of one core and one key.
  claim @counts.size == @shape.cores * @shape.max_groups
  claim every core in 0..@shape.cores {
    every group in 0..@shape.max_groups {
      @counts.get(cell_of(@shape, core, group)) == @samples_in(core, group).size
    }
  }

  // If there's a scale, the cell's summary and its buckets have the same events.
  claim if @shape.scale is not none {
    every core in 0..@shape.cores {
      every group in 0..@shape.max_groups {
        @summaries.get(cell_of(@shape, core, group)) is some(summary)
          and summary.is_of(@samples_in(core, group))
      }
    }
  }
  claim if @shape.scale is some(scale) {
    every core in 0..@shape.cores {
      every group in 0..@shape.max_groups {
        has_buckets(@buckets, cell_of(@shape, core, group), scale, @samples_in(core, group))
      }
    }
  }

spec fn Summary.is_of(self, samples: [Sample]) -> Bool {
  @sum == samples.sum(sample => sample.value)
    and (every sample in samples { @min <= sample.value <= @max })
    and (@min == Int.max_value() or samples.any(sample => sample.value == @min))
    and (@max == Int.min_value() or samples.any(sample => sample.value == @max))
}

spec fn has_buckets(buckets: [Int], cell: Int, scale: Scale, samples: [Sample]) -> Bool {
  opaque

  every position in 0..scale.bucket_count() {
    buckets.get(cell * scale.bucket_count() + position) == in_bucket(samples, scale, position).size
  }
}

spec fn cell_of(shape: Shape, core: Int, group: Int) -> Int { core * shape.max_groups + group }

spec fn Totals.samples_of(self, group: Int) -> [Sample] {
  key = @groups.known.get(group) else return []
  with_key(@samples, key)
}

spec fn Totals.samples_in(self, core: Int, group: Int) -> [Sample] {
  on_core(@samples_of(group), core)
}

pub spec fn Shape.sample(self, core: Int, results: [Int]) -> Sample {
  Sample {
    core,
    key: results[..min(@key_width, results.size)],
    value: if @scale is none { 0 } else { results.get(@key_width) else 0 },
  }
}

// The events that had one key.
pub data Row {
  key: List<Int>,
  count: Int,
  count_by_core: List<Int>,
  histogram: Histogram? = none,
  labels: List<Text> = [],  // The key as it's shown, with functions by name.
}

pub fn Shape.bytes_needed(self) -> i128 {
  cells = i128(@cores) * @max_groups
  counting = groups.bytes_needed(@key_width, @max_groups) + block_bytes(8 * cells)
  scale = @scale else return counting
  counting + block_bytes(summary_bytes * cells) + block_bytes(8 * cells * scale.bucket_count())
}

// How many of a probe's results `Totals.add` reads.
pub fn Shape.result_count(self) -> Int { @key_width + Int(@scale is not none) }

pub fn Totals.new(shape: Shape) -> Totals {
  claim result.shape == shape and result.samples.is_empty()

  cells = shape.cores * shape.max_groups
  Totals {
    shape,
    groups: Groups(shape.key_width, shape.max_groups),
    counts: List.filled(cells, 0),
    summaries: if shape.scale is none { [] } else { List.filled(cells, Summary {}) },
    buckets: if shape.scale is some(scale) {
      List.filled(cells * scale.bucket_count(), 0)
    } else {
      []
    },
    samples: proof_only([]),
  }
}

// Adds an event, given its probe's results, which are its key and then any histogram's value.
// Returns false if there's no room for its key.
pub inline fn Totals.add(edit self, core: Size, results: [Int]) -> Bool {
  require core < @shape.cores
  spec sample = (old @shape).sample(core, results)

  claim result == has_room_for(old @samples, sample.key, @shape.max_groups)
  claim @samples == if result { old @samples + [sample] } else { old @samples }
  claim @shape == old @shape

  spec before = self
  group = @groups.find_or_add(results[..@shape.key_width]) else return false
  cell = @shape.cell(core, group)
  @counts[cell] += 1
  @samples = proof_only(@samples + [sample])
  proof positions_differ(@shape.cores, @shape.max_groups, core, group)
  prove every other_core in 0..@shape.cores {
    every other in 0..@shape.max_groups {
      @samples_in(other_core, other)
        == before.samples_in(other_core, other)
          + if other_core == core and other == group { [sample] } else { [] }
    }
  }

  if @shape.scale is some(scale) {
    value = results[@shape.key_width]
    @summaries[cell].merge(Summary { min: value, max: value, sum: value })
    @buckets[cell * scale.bucket_count() + scale.bucket_of(value)] += 1
    prove every other_core in 0..@shape.cores {
      every other in 0..@shape.max_groups {
        has_buckets(
          @buckets,
          cell_of(@shape, other_core, other),
          scale,
          @samples_in(other_core, other),
        )
      }
    } by {
      one_bucket_grows(
        before.buckets,
        @buckets,
        scale,
        sample,
        cell,
        scale.bucket_of(value),
        cell_of(@shape, other_core, other),
        before.samples_in(other_core, other),
      )
    }
  }

  true
}

// Forgets every event and key.
pub fn Totals.clear(edit self) {
  claim @shape == old @shape and @samples.is_empty()

  @groups.clear()
  @counts.fill(0)
  @summaries.fill(Summary {})
  @buckets.fill(0)
  @samples = proof_only([])
}

inline fn Summary.merge(edit self, other: Summary) {
  @min = min(@min, other.min)
  @max = max(@max, other.max)
  @sum += other.sum
}

fn Shape.cell(self, core: Size, group: Size) -> Size { core * @max_groups + group }

// Merges the cores. The busiest group comes first, and ties are in order of key.
pub fn Totals.rows(self) -> List<Row> {
  claim are_rows_of(result, @samples, @shape)

  var rows = List.filled_by(@groups.size, group => @row(group))
  prove every group in 0..rows.size { rows[group].key == @groups.known[group] }
  prove rows.map(row => row.key) == @groups.known
  prove every row in rows { is_row_of(row, with_key(@samples, row.key), @shape) }
  proof rows_add_up(@samples, rows)
  prove every sample in @samples { rows.any(row => row.key == sample.key) }
  prove rows.sum(row => row.count) == @samples.size
  prove every key in @groups.known { rows.count(row => row.key == key) == 1 }
  rows.sort_by(row => (-row.count, row.key[..]))
  rows
}

fn Totals.row(self, group: Size) -> Row {
  proved require group < @groups.size
  claim result.key == @groups.known[group]
  claim is_row_of(result, with_key(@samples, result.key), @shape)

  count_by_core = List.filled_by(@shape.cores, core => @counts[@shape.cell(core, group)])
  proof cores_add_up(with_key(@samples, @groups.known[group]), count_by_core)
  Row {
    key: copy @groups.key(group),
    count: count_by_core.sum(),
    count_by_core,
    histogram: @histogram(group),
  }
}

fn Totals.histogram(self, group: Size) -> Histogram? {
  proved require group < @groups.size
  spec mine = @samples_of(group)

  claim (result is none) == (@shape.scale is none)
  claim if result is some(merged) { is_histogram_of(merged, mine) }

  scale = try @shape.scale
  all = @summary(group)
  (first, end) = (scale.bucket_of(all.min), scale.bucket_of(all.max) + 1)
  proof buckets_cover(mine, scale, all.min, all.max)

  var buckets = List<Bucket>()
  for position in first..end {
    invariant buckets.sum(bucket => bucket.count)
      == range_list(first, position).sum(done => in_bucket(mine, scale, done).size)
    invariant every bucket in buckets {
      bucket.count == mine.count(sample => bucket.low <= sample.value <= bucket.high)
    }

    buckets.push(scale.bucket(position, @count_in_bucket(group, scale, position)))
  }

  Histogram { min: all.min, max: all.max, sum: all.sum, buckets }
}

fn Totals.summary(self, group: Size) -> Summary {
  proved require group < @groups.size, @shape.scale is not none
  spec mine = @samples_of(group)

  claim result.is_of(mine)

  var all = Summary {}
  for core in 0..@shape.cores {
    invariant all.is_of(before_core(mine, core))

    cell = @shape.cell(core, group)
    prove @summaries[cell].is_of(on_core(mine, core))
    proof one_more_core(mine, core)
    all.merge(@summaries[cell])
  }

  prove before_core(mine, @shape.cores) == mine
  all
}

fn Totals.count_in_bucket(self, group: Size, scale: Scale, position: Size) -> Int {
  proved require group < @groups.size, @shape.scale == scale, position < scale.bucket_count()
  spec here = in_bucket(@samples_of(group), scale, position)

  claim result == here.size

  var count = 0
  for core in 0..@shape.cores {
    invariant count == before_core(here, core).size

    cell = @shape.cell(core, group)
    prove has_buckets(@buckets, cell, scale, on_core(@samples_of(group), core))
    proof bucket_on_core(@samples_of(group), scale, position, core)
    proof one_more_core(here, core)
    count += @buckets[cell * scale.bucket_count() + position]
  }

  prove before_core(here, @shape.cores) == here
  count
}
