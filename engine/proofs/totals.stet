part of totals

spec fn before_core(samples: [Sample], core: Int) -> [Sample] {
  samples.filter(sample => 0 <= sample.core < core)
}

proof fn cores_add_up(samples: [Sample], counts: [Int]) {
  require every core, count in counts { count == on_core(samples, core).size }
  claim counts.sum() == samples.count(sample => 0 <= sample.core < counts.size)

  if counts.size > 0 { cores_add_up(samples, counts[..counts.size - 1]) }
}

proof fn rows_add_up(samples: [Sample], rows: [Row]) {
  require every later in 0..rows.size {
    every at in 0..later { rows[at].key != rows[later].key }
  }

  require every row in rows { row.count == with_key(samples, row.key).size }
  claim rows.sum(row => row.count)
    == samples.count(sample => rows.any(row => row.key == sample.key))

  if rows.size > 0 { rows_add_up(samples, rows[..rows.size - 1]) }
}

proof fn one_more_core(samples: [Sample], core: Int) {
  require core >= 0
  claim before_core(samples, core + 1).size
    == before_core(samples, core).size + on_core(samples, core).size
  claim before_core(samples, core + 1).sum(sample => sample.value)
    == before_core(samples, core).sum(sample => sample.value)
      + on_core(samples, core).sum(sample => sample.value)
}

proof fn buckets_add_up(samples: [Sample], scale: Scale, first: Int, end: Int) {
  require 0 <= first <= end <= scale.bucket_count()
  require every sample in samples { Int.min_value() <= sample.value <= Int.max_value() }
  decreases end
  claim range_list(first, end).sum(position => in_bucket(samples, scale, position).size)
    == samples.count(sample => first <= scale.bucket_of(sample.value) < end)

  if end > first { buckets_add_up(samples, scale, first, end - 1) }
}

// In a grid that's laid out row by row, each place has a position of its own.
proof fn positions_differ(rows: Int, width: Int, row: Int, column: Int) {
  require 0 <= column < width
  claim every other_row in 0..rows {
    every other in 0..width {
      if other_row * width + other == row * width + column { other_row == row and other == column }
    }
  }
}

proof fn one_bucket_grows(
  before: [Int],
  after: [Int],
  scale: Scale,
  sample: Sample,
  cell: Int,
  position: Int,
  other: Int,
  samples: [Sample],
) {
  spec at = cell * scale.bucket_count() + position

  require 0 <= position < scale.bucket_count(), has_buckets(before, other, scale, samples)
  require every each in 0..scale.bucket_count() {
    scale.has(each, sample.value) == (each == position)
  }

  require 0 <= at < before.size, after == before.with_item_at(at, before[at] + 1)

  claim has_buckets(after, other, scale, if other == cell { samples + [sample] } else { samples })
}

proof fn bucket_on_core(samples: [Sample], scale: Scale, position: Int, core: Int) {
  claim in_bucket(on_core(samples, core), scale, position).size
    == on_core(in_bucket(samples, scale, position), core).size
}

// The buckets from that of `least` to that of `most` have each sample once.
proof fn buckets_cover(samples: [Sample], scale: Scale, least: Int, most: Int) {
  spec first = scale.bucket_of(least)
  spec last = scale.bucket_of(most)

  require Int.min_value() <= least <= most <= Int.max_value()
  require every sample in samples { least <= sample.value <= most }

  claim first <= last
  claim range_list(first, last + 1).sum(position => in_bucket(samples, scale, position).size)
    == samples.size

  buckets_add_up(samples, scale, first, last + 1)
  prove every sample in samples { first <= scale.bucket_of(sample.value) <= last } by {
    buckets_are_in_order(scale, least, sample.value, first, scale.bucket_of(sample.value))
  }
}
