test "rows add up the cores, and a key that didn't fit is refused on all of them" {
  var totals = Totals(Shape { cores: 2, key_width: 1, max_groups: 3 })
  for (core, key) in [(0, 9), (0, 7), (1, 7), (1, -3), (1, 7)] { expect totals.add(core, [key]) }
  expect not totals.add(each(0, 1), [5])
  expect totals.rows() == [
    Row { key: [7], count: 3, count_by_core: [1, 2] },
    Row { key: [-3], count: 1, count_by_core: [0, 1] },
    Row { key: [9], count: 1, count_by_core: [1, 0] },
  ]
}
