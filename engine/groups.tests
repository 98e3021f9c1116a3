type Digit = Int where -1 <= it <= 2
type Few = Int where 1 <= it <= 9

test "keys are numbered as a list would, until the table is full" (
  capacity: Few,
  keys: List<(Digit, Digit)>,
) {
  var groups = Groups(2, capacity), model = List<(Int, Int)>()
  for (a, b) in keys {
    if model.size < capacity { model.push_unique((a, b)) }
    expect groups.find_or_add([a, b]) == model.find((a, b))
  }

  expect groups.size == model.size
  for group, (a, b) in model { expect groups.key(group) == [a, b] }
}

test "with no keys there's one group" {
  var groups = Groups(0, 1)
  expect groups.find_or_add([]) == 0 and groups.find_or_add([]) == 0
}

test "evenly spaced keys don't pile up" {
  shift = each(0, 3, 12, 32, 48)
  var groups = Groups(1, 4096), run = 0
  for n in 0..4096 { expect groups.find_or_add([n << shift]) == n }
  for cell in groups.cells {
    run = if cell == 0 { 0 } else { run + 1 }
    expect run < 100
  }
}
