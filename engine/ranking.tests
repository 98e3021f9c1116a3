type Few = Int where 1 <= it <= 9
type Cycles = Int where -1 <= it <= 5

test "the slots have the slowest requests so far, and of equals the earliest" (
  room: Few,
  times: List<Cycles>,
) {
  var ranking = Ranking(room), turn_in_slot = List.filled(room, -1)
  for turn, elapsed in times {
    if ranking.offer(elapsed) is some(slot) { turn_in_slot[slot] = turn }

    // The sort is stable.
    expected = List.filled_by(turn + 1, each => each).sorted_by(each => -times[each])
    places = ranking.slowest_first()
    expect places.map(place => turn_in_slot[place.slot]) == expected.first_items(room)
    expect places.all(place => place.elapsed == times[turn_in_slot[place.slot]])
  }
}

test "once it's cleared, a ranking fills just as a new one does" (
  room: Few,
  earlier: List<Cycles>,
  later: List<Cycles>,
) {
  var ranking = Ranking(room), fresh = Ranking(room)
  for elapsed in earlier { _ = ranking.offer(elapsed) }
  ranking.clear()

  for elapsed in later { expect ranking.offer(elapsed) == fresh.offer(elapsed) }
  expect ranking.slowest_first() == fresh.slowest_first()
}
