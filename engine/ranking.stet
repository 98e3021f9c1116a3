// Picks the slowest few of the requests that it's offered. It gives each a slot, which is where its
// caller keeps that request until a slower one takes the slot over.

import ../events { Count }
import ./heap { block_bytes }

// `turn` is how many requests were offered before this one.
internal data Place { slot: Size, is_taken: Bool = false, elapsed: Int = 0, turn: Int = 0 }

const place_bytes = 32

// The free places are in the heap from the start, so that taking one doesn't allocate.
internal type Ranking {
  places: Heap<Place>,
  offered: Int = 0,
  internal readonly times: ProofOnly<List<Int>> = proof_only([]),  // Every request's, by its turn.
}
  claim @offered == @times.size and is_heap(@all(), is_behind)
  claim @all().count(place => place.is_taken) == min(@all().size, @offered)
  claim every place in @all() {
    place.slot < @all().size and (not place.is_taken or @times.get(place.turn) == place.elapsed)
  }

  // No slot is shared, and no request has two places.
  claim are_apart(@all())

  // A request is only left out if every place is taken by one that's ahead of it.
  claim every turn in 0..@offered {
    @all().any(place => place.is_taken and place.turn == turn)
      or every place in @all() { place.is_taken and is_ahead(@times, place.turn, turn) }
  }

internal spec fn Ranking.all(self) -> [Place] { @places.items() }

spec fn are_apart(places: [Place]) -> Bool {
  every later in 0..places.size {
    every at in 0..later { is_apart(places[at], places[later]) }
  }
}

spec fn is_apart(a: Place, b: Place) -> Bool {
  a.slot != b.slot and not (a.is_taken and b.is_taken and a.turn == b.turn)
}

// Whether the request with this turn took longer than the other, or as long and came first.
internal spec fn is_ahead(times: [Int], turn: Int, other: Int) -> Bool {
  0 <= turn < times.size
    and 0 <= other < times.size
    and (times[turn] > times[other] or (times[turn] == times[other] and turn < other))
}

// These are the turns of as many requests as there's room for, in order, and none that's left out
// is ahead of one of them.
internal spec fn are_slowest(turns: [Int], times: [Int], room: Int) -> Bool {
  turns.size == min(room, times.size)
    and (every turn in turns { 0 <= turn < times.size })
    and (every later in 0..turns.size {
      every at in 0..later { is_ahead(times, turns[at], turns[later]) }
    })
    and every other in 0..times.size {
      turns.has(other) or every turn in turns { is_ahead(times, turn, other) }
    }
}

internal fn Ranking.new(room: Count) -> Ranking {
  claim result.all().size == room and result.times.is_empty()

  Ranking { places: Heap.of(List.filled_by(room, slot => Place { slot }), is_behind) }
}

internal fn bytes_needed(room: Count) -> i128 { block_bytes(place_bytes * room) }

// Of two that took as long, the later is behind. A free place is behind any that's taken.
fn is_behind(a: Place, b: Place) -> Bool {
  (a.is_taken, a.elapsed, b.turn) < (b.is_taken, b.elapsed, a.turn)
}

// Returns the request's slot, or none if it isn't among the slowest.
internal fn Ranking.offer(edit self, elapsed: Int) -> Size? {
  spec turn = old @times.size

  claim @times == old @times + [elapsed] and @all().size == (old self).all().size
  claim every place in @all() {
    if result == place.slot {
      place.is_taken and place.turn == turn
    } else {
      (old self).all().has(place)
    }
  }

  last = @places.peek() else panic("a ranking has a place")
  place = Place { slot: last.slot, is_taken: true, elapsed, turn: @offered }
  @offered += 1
  @times = proof_only(@times + [elapsed])
  proof heap_root_is_minimum(@places.items(), is_behind)
  if not is_behind(last, place) { return none }
  @places.replace_first(place, is_behind)
  place.slot
}

// Frees every place. It reuses the heap's own list, so that it doesn't allocate.
internal fn Ranking.clear(edit self) {
  claim @all().size == (old self).all().size and @times.is_empty()

  var places = replace(edit @places, Heap()).into_list()
  for slot, edit place in places { place = Place { slot } }
  self = Ranking { places: Heap.of(places, is_behind) }
}

internal fn Ranking.slowest_first(self) -> List<Place> {
  claim are_slowest(result.map(place => place.turn), @times, @all().size)
  claim every place in result { place.is_taken and @all().has(place) }

  var taken = @places.unordered().filter(place => place.is_taken)
  prove taken.size == min(@all().size, @offered)
  prove are_apart(taken)
  taken.sort_with((a, b) => is_behind(b, a))
  prove every place in taken { place.is_taken and @all().has(place) }
  prove every place in taken { @times.get(place.turn) == place.elapsed }
  prove every place in @all() { not place.is_taken or taken.has(place) }
  prove are_apart(taken)
  prove every later in 0..taken.size {
    every at in 0..later { is_ahead(@times, taken[at].turn, taken[later].turn) }
  }

  prove every other in 0..@times.size {
    taken.any(place => place.turn == other)
      or every place in taken { is_ahead(@times, place.turn, other) }
  }

  taken
}
