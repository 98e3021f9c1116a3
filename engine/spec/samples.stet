// What a table's rows ought to say, given a list of all the events that were counted. Only proofs
// keep that list.

import ../histogram { Histogram, Scale }
import ../totals { Row, Shape }

// The value is the histogram's, or 0 if there's none.
pub spec data Sample { core: Int, key: List<Int>, value: Int }

pub spec fn with_key(samples: [Sample], key: [Int]) -> [Sample] {
  samples.filter(sample => sample.key == key)
}

// The different keys, in the order that they arrived.
pub spec fn keys_of(samples: [Sample]) -> [List<Int>] {
  last = samples.last() else return []
  earlier = keys_of(samples[..samples.size - 1])
  if earlier.has(last.key) { earlier } else { earlier + [last.key] }
}

pub spec fn has_room_for(samples: [Sample], key: [Int], rows: Int) -> Bool {
  keys_of(samples).has(key) or keys_of(samples).size < rows
}

pub spec fn on_core(samples: [Sample], core: Int) -> [Sample] {
  samples.filter(sample => sample.core == core)
}

pub spec fn in_bucket(samples: [Sample], scale: Scale, position: Int) -> [Sample] {
  samples.filter(sample => scale.has(position, sample.value))
}

// The row has each of these samples once, under its own core.
pub spec fn is_row_of(row: Row, samples: [Sample], shape: Shape) -> Bool {
  opaque

  row.count == samples.size
    and row.count_by_core.size == shape.cores
    and (every core, count in row.count_by_core { count == on_core(samples, core).size })
    and if row.histogram is some(histogram) {
      shape.scale is not none and is_histogram_of(histogram, samples)
    } else {
      shape.scale is none
    }
}

// It has the exact least, greatest and sum. Each bucket counts the samples in its range, and those
// counts add up to all of them.
pub spec fn is_histogram_of(histogram: Histogram, samples: [Sample]) -> Bool {
  histogram.sum == samples.sum(sample => sample.value)
    and (every sample in samples { histogram.min <= sample.value <= histogram.max })
    and samples.any(sample => sample.value == histogram.min)
    and samples.any(sample => sample.value == histogram.max)
    and histogram.buckets.sum(bucket => bucket.count) == samples.size
    and every bucket in histogram.buckets {
      bucket.count == samples.count(sample => bucket.low <= sample.value <= bucket.high)
    }
}

// There's one row for each key that a sample has, and no other.
pub spec fn are_rows_of(rows: [Row], samples: [Sample], shape: Shape) -> Bool {
  rows.sum(row => row.count) == samples.size
    and (every row in rows {
      row.count > 0 and is_row_of(row, with_key(samples, row.key), shape)
    })
    and (every sample in samples { rows.count(row => row.key == sample.key) == 1 })
}
