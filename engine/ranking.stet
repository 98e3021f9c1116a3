// Picks the slowest few of the requests that it's offered. It gives each a slot, which is where its
// caller keeps that request until a slower one takes the slot over.

import ../events { Count }
import ./heap { block_bytes }

// `turn` is how many requests were offered before this one.
internal data Place { slot: Size, is_taken: Bool = false, elapsed: Int = 0, turn: Int = 0 }

const place_bytes = 32

// The free places are in the heap from the start, so that taking one doesn't allocate.
internal type Ranking { places: Heap<Place>, offered: Int = 0 }

internal fn Ranking.new(room: Count) -> Ranking {
  Ranking { places: Heap.of(List.filled_by(room, slot => Place { slot }), is_behind) }
}

internal fn bytes_needed(room: Count) -> i128 { block_bytes(place_bytes * room) }

// Of two that took as long, the later is behind. A free place is behind any that's taken.
fn is_behind(a: Place, b: Place) -> Bool {
  (a.is_taken, a.elapsed, b.turn) < (b.is_taken, b.elapsed, a.turn)
}

// Returns the request's slot, or none if it isn't among the slowest.
internal fn Ranking.offer(edit self, elapsed: Int) -> Size? {
  last = @places.peek() else panic("a ranking has a place")
  place = Place { slot: last.slot, is_taken: true, elapsed, turn: @offered }
  @offered += 1
  if not is_behind(last, place) { return none }
  @places.replace_first(place, is_behind)
  place.slot
}

internal fn Ranking.slowest_first(self) -> List<Place> {
  var taken = @places.unordered().filter(place => place.is_taken)
  taken.sort_with((a, b) => is_behind(b, a))
  taken
}
