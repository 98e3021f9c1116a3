import bytes

test "a list is charged at least what it takes" {
  size = ListSize { requests: each(1, 3, 1025), events: each(1, 11, 171) }
  (results, threads) = (each(0, 1, 6), each(0, 1, 33))

  // The list's own record is part of its probe's, which is charged for separately.
  expect bytes.memory_size(Slowest(size, results, threads)) is some(taken)
    and taken <= bytes_needed(size, results, threads) + 128
}
