// How values are sorted into buckets, and the histograms that a snapshot shows.

import ../events { Count }

type Step = Int where it >= 1

// Every Int has a bucket in every scale.
pub type Scale =
  // Negative values, 0, 1, 2 to 3, 4 to 7, and so on.
  | powers_of_two
  // From a lowest value, with a step, and this many buckets. Two more take what's below and above.
  | linear(Int, Step, Count)

// It has the values from `low` to `high`, including both.
pub data Bucket { low: Int, high: Int, count: Int }

// The buckets run from the one that has `min` to the one that has `max`.
pub data Histogram { min: Int, max: Int, sum: i128, buckets: List<Bucket> }

// Returns a value that at least this percentage of the events didn't exceed. It's the top of a
// bucket, or the maximum if that's lower.
pub fn Histogram.percentile(self, percent: F64) -> Int {
  require 0.0 <= percent <= 100.0

  total = F64(@buckets.sum(bucket => bucket.count))
  var seen = 0
  for bucket in @buckets {
    seen += bucket.count

    // This rounds just once, so a share of exactly 99.9% gives the same float as 99.9 does.
    if 100.0 * F64(seen) / total >= percent { return min(bucket.high, @max) }
  }

  @max
}

internal fn Scale.bucket_count(self) -> Size {
  match self {
    :powers_of_two => 65
    :linear(_, _, count) => count + 2
  }
}

// Whether a value belongs in the bucket at this position.
internal spec fn Scale.has(self, position: Int, value: Int) -> Bool {
  match self {
    :powers_of_two => if position <= 1 {
      if position == 1 { value == 0 } else { value < 0 }
    } else {
      1 << (position - 2) <= value < 1 << (position - 1)
    }
    :linear(low, step, count) => (position == 0 or low + step * (position - 1) <= value)
      and (position == count + 1 or value < low + step * position)
  }
}

internal inline fn Scale.bucket_of(self, value: Int) -> Size {
  claim result < @bucket_count()
  claim @start_of(result) <= value
  claim result + 1 == @bucket_count() or value < @start_of(result + 1)
  claim every position in 0..@bucket_count() { @has(position, value) == (position == result) }

  match self {
    :powers_of_two => if value < 0 { 0 } else { value.bit_width() + 1 }
    :linear(low, step, count) => {
      if value < low { return 0 }

      // The distance always fits in a u64, though it may not in an Int.
      distance = u64(i128(value) - low)
      Int(min(distance / u64(step), u64(count))) + 1
    }
  }
}

// A bucket must be one that some Int falls in.
internal fn Scale.bucket(self, position: Size, count: Int) -> Bucket {
  require position < @bucket_count()
  claim result.count == count
  claim every value: Int {
    (result.low <= value <= result.high) == @has(position, value)
  }

  is_last = position + 1 == @bucket_count()
  next = if is_last { i128.max_value() } else { @start_of(position + 1) }
  Bucket { low: Int(@start_of(position)), high: Int(min(next - 1, Int.max_value())), count }
}

fn Scale.start_of(self, position: Size) -> i128 {
  if position == 0 { return Int.min_value() }

  match self {
    :powers_of_two => if position == 1 { 0 } else { i128(1) << (position - 2) }
    :linear(low, step, _) => low + i128(step) * (position - 1)
  }
}

internal proof fn buckets_are_in_order(scale: Scale, a: Int, b: Int, first: Int, second: Int) {
  require 0 <= first < scale.bucket_count(), 0 <= second < scale.bucket_count()
  require a <= b, scale.has(first, a), scale.has(second, b)
  claim first <= second
}
