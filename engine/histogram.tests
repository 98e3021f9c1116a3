fn range_of(scale: Scale, value: Int) -> (Int, Int) {
  bucket = scale.bucket(scale.bucket_of(value), 1)
  (bucket.low, bucket.high)
}

const lowest = Int.min_value()
const highest = Int.max_value()

test range_of {
  :powers_of_two, -1              => (lowest, -1)
  :powers_of_two, 0               => (0, 0)
  :powers_of_two, 1               => (1, 1)
  :powers_of_two, 1023            => (512, 1023)
  :powers_of_two, 1024            => (1024, 2047)
  :powers_of_two, highest         => (0x4000_0000_0000_0000, highest)
  :linear(-10, 5, 4), -11         => (lowest, -11)
  :linear(-10, 5, 4), -10         => (-10, -6)
  :linear(-10, 5, 4), 9           => (5, 9)
  :linear(-10, 5, 4), 10          => (10, highest)
  :linear(lowest, 1, 1), highest  => (lowest + 1, highest)
  :linear(5, highest, 3), highest => (5, highest)
}

test "a value is inside its bucket" (scale: Scale, value: Int) {
  (low, high) = range_of(scale, value)
  expect low <= value <= high and scale.bucket_of(value) < scale.bucket_count()
  expect scale.bucket_of(low) == scale.bucket_of(high)
}

test "a percentile is the top of the bucket that reaches it" {
  buckets = [(4, 7, 90), (8, 15, 0), (16, 31, 9), (32, 63, 1)].map(((low, high, count)) => Bucket {
    low,
    high,
    count,
  })

  histogram = Histogram { min: 5, max: 40, sum: 700, buckets }
  expect [0.0, 90.0, 90.5, 99.0, 99.9, 100.0].map(p => histogram.percentile(p))
    == [7, 7, 31, 31, 40, 40]
}

// The fast events all took 1 cycle, and the slow ones 1000.
fn fast_and_slow(fast: Int, slow: Int) -> Histogram {
  buckets: List<Bucket> = [
    Bucket { low: 1, high: 1, count: fast },
    Bucket { low: 2, high: 1023, count: slow },
  ]

  Histogram { min: 1, max: 1000, sum: fast + 1000 * slow, buckets }
}

test "if just 1 event in 1000 is slow, the 99.9th percentile is fast" {
  slow = each(40, 41)
  expect fast_and_slow(999 * slow, slow).percentile(99.9) == 1
}

type Share = Int where 1 <= it < 10_000
type Batches = Int where 1 <= it <= 1_000_000

test "a percentile is fast just when that share of the events is" (batches: Batches, from: Share) {
  for share in from..min(from + 200, 10_000) {
    (fast, slow) = (share * batches, (10_000 - share) * batches)
    percent = F64(share) / 100.0
    expect fast_and_slow(fast, slow).percentile(percent) == 1
    expect fast_and_slow(fast - 1, slow + 1).percentile(percent) == 1000
  }
}
