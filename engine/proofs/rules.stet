// What follows from the rules.

part of rules

internal proof fn calls_are_remembered(state: State, plans: [Plan], event: Event) {
  spec after = state_after(state, plans, event)
  spec is_needed = plans.any(plan => plan.follows(event.function))

  claim after.entries == remembered_after(state.entries, event, is_needed, state.room_for_calls)
  claim after.room_for_calls == state.room_for_calls

  outside_twice(state.entries, event.depth)
}

// A probe's count of held events goes up and down with those that the thread has.
internal proof fn held_events_are_entered(
  books: Books,
  position: Int,
  state: State,
  plans: [Plan],
  event: Event,
) {
  require 0 <= position < plans.size <= Size.largest()
  claim books_after(books, position, state, plans, event).held - books.held
    == state_after(state, plans, event).held_by(position).size - state.held_by(position).size

  (open, requests) = (still_open(state.entries, event), requests_in(plans))
  ready = state_before_probes(state, plans, event)
  fired = state_at_turn(state, plans, plans.size, event)
  cut_off = books.abandoned(state.let_go(position, plans[position].request, open).size)
  leaving_lets_go(state, open, requests, position)
  only_its_own_turn_holds(cut_off, position, ready, plans, plans.size, event)
  leaving_lets_go(fired, outside(fired.entries, event.depth), requests, position)
}

proof fn leaving_lets_go(state: State, entries: [Entry], requests: [Size?], position: Int) {
  require 0 <= position < requests.size
  claim state.leaving(entries, requests).held_by(position).size
    == state.held_by(position).size - state.let_go(position, requests[position], entries).size

  leaving_twice(state, entries, entries, requests)
}

proof fn only_its_own_turn_holds(
  books: Books,
  position: Int,
  state: State,
  plans: [Plan],
  count: Int,
  event: Event,
) {
  require 0 <= position < plans.size <= Size.largest(), 0 <= count <= plans.size
  decreases count
  claim state_after_all(state, plans, count, event).held_by(position).size
      - state.held_by(position).size
    == if position < count {
      books_after_firing(
        books,
        plans[position],
        state_after_all(state, plans, position, event),
        event,
      ).held - books.held
    } else {
      0
    }

  if count > 0 {
    only_its_own_turn_holds(books, position, state, plans, count - 1, event)
  }
}
