test "rows add up the cores, and a key that didn't fit is refused on all of them" {
  var totals = Totals(Shape { cores: 2, key_width: 1, max_groups: 3 })
  for (core, key) in [(0, 9), (0, 7), (1, 7), (1, -3), (1, 7)] { expect totals.add(core, [key]) }
  expect not totals.add(each(0, 1), [5])
  expect totals.rows() == [
    Row { key: [7], count: 3, count_by_core: [1, 2] },
    Row { key: [-3], count: 1, count_by_core: [0, 1] },
    Row { key: [9], count: 1, count_by_core: [1, 0] },
  ]
}

type Core = Int where 0 <= it <= 1
type Digit = Int where -2 <= it <= 2

test "once they're cleared, totals fill just as new ones do" (
  earlier: List<(Core, Digit, Digit)>,
  later: List<(Core, Digit, Digit)>,
) {
  shape = Shape { cores: 2, key_width: 1, max_groups: 3, scale: each(none, some(:powers_of_two)) }
  var totals = Totals(shape), fresh = Totals(shape)
  for (core, key, value) in earlier { _ = totals.add(core, [key, value]) }
  totals.clear()

  for (core, key, value) in later {
    expect totals.add(core, [key, value]) == fresh.add(core, [key, value])
  }

  expect totals.rows() == fresh.rows()
}
