// What follows from the rules.

part of rules

pub proof fn calls_are_remembered(state: State, plans: [Plan], event: Event) {
  spec after = state_after(state, plans, event)

  claim after.entries == remembered_after(
    state.entries,
    event,
    is_needed(event.function, plans),
    state.room_for_calls,
  )
  claim after.room_for_calls == state.room_for_calls

  outside_twice(state.entries, event.depth)
}

// Whichever probe's turn it is, and when they've all fired, only setters have given values.
pub proof fn only_setters_give_values(state: State, plans: [Plan], turn: Int, event: Event) {
  require have_setters(state.variables, plans)
  decreases max(turn, 0)
  claim have_setters(state_at_turn(state, plans, turn, event).variables, plans)

  if turn > 0 { only_setters_give_values(state, plans, turn - 1, event) }
}

// A probe's count of held events goes up and down with those that the thread has.
pub proof fn held_events_are_entered(
  books: Books,
  position: Int,
  state: State,
  plans: [Plan],
  event: Event,
) {
  require 0 <= position < plans.size <= Size.largest()
  claim books_after(books, position, state, plans, event).held - books.held
    == state_after(state, plans, event).held_by(position).size - state.held_by(position).size

  (open, requests) = (still_open(state.entries, event), requests_in(plans))
  ready = state_before_probes(state, plans, event)
  fired = state_at_turn(state, plans, plans.size, event)
  cut_off = books.abandoned(state.let_go(position, plans[position].request, open).size)
  leaving_lets_go(state, open, requests, position)
  only_its_own_turn_holds(cut_off, position, ready, plans, plans.size, event)
  leaving_lets_go(fired, outside(fired.entries, event.depth), requests, position)
}

proof fn leaving_lets_go(state: State, entries: [Entry], requests: [Size?], position: Int) {
  require 0 <= position < requests.size
  claim state.leaving(entries, requests).held_by(position).size
    == state.held_by(position).size - state.let_go(position, requests[position], entries).size

  leaving_twice(state, entries, entries, requests)
}

proof fn only_its_own_turn_holds(
  books: Books,
  position: Int,
  state: State,
  plans: [Plan],
  count: Int,
  event: Event,
) {
  require 0 <= position < plans.size <= Size.largest(), 0 <= count <= plans.size
  decreases count
  claim state_after_all(state, plans, count, event).held_by(position).size
      - state.held_by(position).size
    == if position < count {
      books_after_firing(
        books,
        plans[position],
        state_after_all(state, plans, position, event),
        event,
      ).held - books.held
    } else {
      0
    }

  if count > 0 {
    only_its_own_turn_holds(books, position, state, plans, count - 1, event)
  }
}

// What the claims on Tracer.observe say of one probe's matches and its table.
pub spec fn is_fair_change(
  after: Books,
  before: Books,
  position: Int,
  state: State,
  plans: [Plan],
  event: Event,
) -> Bool {
  plan = plans.get(position) else return false
  first = state_at_turn(state, plans, position, event).scene(event)
  last = state_at_turn(state, plans, plans.size, event).scene(event)
  after.matched
      == before.matched + Int(fires_on(plan, event) and plan.answer(event, first) is not :rejected)
    and (plan.request is none
      or after.samples == before.samples
      or (event.kind is :returned(_)
        and plan.request == event.function
        and not is_open(outside(state.entries, event.depth), plan.request)
        and plan.verdict(event, last) is :passed))
}

pub proof fn changes_are_fair(
  books: Books,
  position: Int,
  state: State,
  plans: [Plan],
  event: Event,
) {
  require 0 <= position < plans.size <= Size.largest()
  require are_in_order(state.entries)

  claim is_fair_change(
    books_after(books, position, state, plans, event),
    books,
    position,
    state,
    plans,
    event,
  )

  if event.kind is :returned(_) {
    plan = plans[position]
    open = still_open(state.entries, event)
    ready = state_before_probes(state, plans, event)
    fired = state_at_turn(state, plans, plans.size, event)
    outside_twice(state.entries, event.depth)
    leaving_lets_go(state, open, requests_in(plans), position)
    only_its_own_turn_holds(books, position, ready, plans, plans.size, event)
    prove if not is_open(open, plan.request) { fired.held_by(position).is_empty() }
    prove if fired.scene(event).entry is some(entry) {
      every each in open { each.depth < event.depth or each == entry }
    } by {
      outside_is_in_order(state.entries, event.depth + 1)
    }
  }
}

pub proof fn outside_is_in_order(entries: [Entry], depth: Int) {
  require are_in_order(entries)

  claim outside(entries, depth).is_prefix_of(entries)

  if entries.size > 0 { outside_is_in_order(entries[..entries.size - 1], depth) }
}

// An event only changes its own thread's draft, and leaves that as the draft of its open request.
pub proof fn drafts_stay_current(
  listing: Listing,
  position: Int,
  state: State,
  plans: [Plan],
  event: Event,
) {
  require 0 <= position < plans.size
  require are_in_order(state.entries)

  spec request = plans[position].request
  spec after = listing_after(listing, position, state, plans, event)

  require listing.is_current(event.thread, state.entries, request)

  claim after.is_current(event.thread, state_after(state, plans, event).entries, request)
  claim after.drafts.size == listing.drafts.size and every thread, draft in listing.drafts {
    thread == event.thread or after.drafts[thread] == draft
  }

  calls_are_remembered(state, plans, event)
  outer = outside(state.entries, event.depth)
  outside_is_in_order(state.entries, event.depth)
  if request is some(function) {
    prove outermost_call(outer, function) is none
      or outermost_call(outer, function) == outermost_call(state.entries, function)
    prove listing.is_current(event.thread, outer, request)
    prove outermost_call(outer + [entry_of(event)], function)
      == if outermost_call(outer, function) is none and function == event.function {
        some(entry_of(event))
      } else {
        outermost_call(outer, function)
      }
  }
}

// A request only qualifies at its own return, and its time runs from its own entry.
pub proof fn listed_times_are_not_negative(
  listing: Listing,
  position: Int,
  state: State,
  plans: [Plan],
  event: Event,
) {
  require 0 <= position < plans.size, listing.has_no_negative_time()
  require listing.is_current(event.thread, state.entries, plans[position].request)
  require every entry in state.entries { entry.time <= event.time }
  require are_in_order(state.entries)

  claim listing_after(listing, position, state, plans, event).has_no_negative_time()

  outside_is_in_order(state.entries, event.depth + 1)
}

pub proof fn needed_calls_stay(entries: [Entry], function: Int, plans: [Plan]) {
  require is_needed(function, plans)
  claim outermost_call(needed_calls(entries, plans), function) == outermost_call(entries, function)

  if entries.size > 0 {
    needed_calls_stay(entries[..entries.size - 1], function, plans)
  }
}
