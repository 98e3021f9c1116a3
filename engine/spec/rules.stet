// What one event, or detaching a probe, ought to do to a thread and to each probe's books and list,
// going by the probes' descriptions. Only proofs use this. `plans` has every attached probe, in
// order.

import ../../events { Event }
import ../../words { is_word }
import ../held { HeldEvent }
import ../ledger { Reason }
import ../plan { Plan }
import ../threads { Setting }
import ./books { Books }
import ./history { are_in_order, entry_of, outside, outside_twice, remembered_after }
import ./listing { Listing }
import ./meaning { Answer, Entry }
import ./state { State, is_open, leaving_twice, outermost_call }

part proofs/rules

// The calls that an event shows to be over are closed, the probes fire in turn, and then a return
// closes its own call.
pub spec fn state_after(state: State, plans: [Plan], event: Event) -> State {
  fired = state_at_turn(state, plans, plans.size, event)
  if event.kind is not :returned(_) { return fired }
  fired.leaving(outside(fired.entries, event.depth), requests_in(plans))
}

pub spec fn books_after(
  books: Books,
  position: Int,
  state: State,
  plans: [Plan],
  event: Event,
) -> Books {
  plan = plans.get(position) else return books
  if event.kind is :thread_started { return books }

  cut_off = state.let_go(position, plan.request, still_open(state.entries, event))
  fired = books_after_firing(
    books.abandoned(cut_off.size),
    plan,
    state_at_turn(state, plans, position, event),
    event,
  )
  if event.kind is not :returned(_) { return fired }
  books_after_return(fired, plan, position, state_at_turn(state, plans, plans.size, event), event)
}

// What the probe at this position finds, once those before it have fired.
pub spec fn state_at_turn(state: State, plans: [Plan], position: Int, event: Event) -> State {
  state_after_all(state_before_probes(state, plans, event), plans, position, event)
}

pub spec fn state_before_probes(state: State, plans: [Plan], event: Event) -> State {
  if event.kind is :thread_started { return state.with_all_variables(:unset) }
  unwound = state.leaving(still_open(state.entries, event), requests_in(plans))
  if event.kind is :entered and is_needed(event.function, plans) {
    unwound.entering(event)
  } else {
    unwound
  }
}

// Whether any of the probes needs the calls of this function to be remembered.
pub spec fn is_needed(function: Int, plans: [Plan]) -> Bool {
  plans.any(plan => plan.needs(function))
}

pub spec fn still_open(entries: [Entry], event: Event) -> [Entry] {
  match event.kind {
    :thread_started => entries
    :entered => outside(entries, event.depth)
    :returned(_) => outside(entries, event.depth + 1)
    :thread_ended => []
  }
}

pub spec fn state_after_all(state: State, plans: [Plan], count: Int, event: Event) -> State {
  claim result.entries == state.entries and result.room_for_calls == state.room_for_calls

  plan = plans.get(count - 1) else return state
  state_after_firing(state_after_all(state, plans, count - 1, event), plan, count - 1, event)
}

pub spec fn fires_on(plan: Plan, event: Event) -> Bool {
  match event.kind {
    :entered => plan.is_at(:on_entry, event.function)
    :returned(_) => plan.is_at(:on_return, event.function)
    :thread_started | :thread_ended => false
  }
}

// An event that isn't rejected is entered once, with one fate.
pub spec fn books_after_firing(books: Books, plan: Plan, state: State, event: Event) -> Books {
  if not fires_on(plan, event) { return books }

  entered = books.with_match()
  match plan.answer(event, state.scene(event)) {
    :rejected => books
    :dropped(reason) => entered.plus(1, :dropped(reason))
    :passed(_) if obstacle_for(plan, state, event) is some(reason) =>
      entered.plus(1, :dropped(reason))
    :passed(_) if plan.sets is not none => entered.plus(1, :counted)
    :passed(_) if plan.request is not none => entered.plus(1, :held)
    :passed(results) =>
      entered.tallied(plan.shape.sample(event.core, results), plan.shape.max_groups)
  }
}

pub spec fn state_after_firing(state: State, plan: Plan, position: Int, event: Event) -> State {
  if not (fires_on(plan, event) and 0 <= position <= Size.largest()) { return state }

  answer = plan.answer(event, state.scene(event))
  if plan.sets is some(number) {
    return State { ..state, variables: variables_after(state.variables, number, answer) }
  }

  if plan.request is not none
      and answer is :passed(results)
      and obstacle_for(plan, state, event) is none {
    State { ..state, held: state.held + [HeldEvent { probe: Size(position), results }] }
  } else {
    state
  }
}

// Why a thread has no room for what a probe would set or hold.
spec fn obstacle_for(plan: Plan, state: State, event: Event) -> Reason? {
  if plan.request is some(request) {
    return state.obstacle_to_holding(request, event, plan.shape.result_count())
  }

  if plan.sets is not none and not state.has_room { :too_many_threads } else { none }
}

spec fn variables_after(variables: [Setting], number: Size, answer: Answer) -> [Setting] {
  if number >= variables.size { return variables }
  match answer {
    :rejected => variables
    :passed([value]) if is_word(value) => variables.with_item_at(number, :known(value))
    else => variables.with_item_at(number, :lost)
  }
}

pub spec fn has_setter(number: Int, plans: [Plan]) -> Bool {
  plans.any(plan => plan.sets is some(target) and target == number)
}

// Each variable that has a value is one that some probe sets.
pub spec fn have_setters(variables: [Setting], plans: [Plan]) -> Bool {
  every number, setting in variables { setting is not :known(_) or has_setter(number, plans) }
}

// The variable that's unset when this probe is detached and the others are left, if there is one.
pub spec fn stale_variable(plan: Plan, others: [Plan]) -> Size? {
  if plan.sets is some(number) and has_setter(number, others) { none } else { plan.sets }
}

// Detaching a probe lets go of its held events, its stale variable and the calls that none of the
// others needs.
pub spec fn state_after_detaching(
  state: State,
  position: Size,
  stale: Size?,
  others: [Plan],
) -> State {
  State {
    ..state.without_probe(position).with_unset(stale),
    entries: needed_calls(state.entries, others),
  }
}

pub spec fn needed_calls(entries: [Entry], plans: [Plan]) -> [Entry] {
  entries.filter(entry => is_needed(entry.function, plans))
}

// A return judges the events that were held for it, by all of their probe's conditions.
pub spec fn books_after_return(
  books: Books,
  plan: Plan,
  position: Int,
  state: State,
  event: Event,
) -> Books {
  events = state.let_go(position, plan.request, outside(state.entries, event.depth))
  scene = state.scene(event)
  if scene.entry is none { return books.abandoned(events.size) }
  books.settled_all(plan.verdict(event, scene), events, event.core, plan.shape)
}

// A request's story begins before the probes on its entry fire, and ends after those on its return.
// None of the rules above reads a list, or whether a probe has one.
pub spec fn listing_after(
  listing: Listing,
  position: Int,
  state: State,
  plans: [Plan],
  event: Event,
) -> Listing {
  plan = plans.get(position) else return listing
  found = state_at_turn(state, plans, position, event)
  match event.kind {
    :entered => {
      begun = listing_after_mark(listing, plan, state_before_probes(state, plans, event), event)
      listing_after_firing(begun, plan, found, event)
    }
    :returned(_) => {
      fired = listing_after_firing(listing, plan, found, event)
      listing_after_mark(fired, plan, state_at_turn(state, plans, plans.size, event), event)
    }
    :thread_started | :thread_ended => listing
  }
}

// Only the outermost call of a probe's request begins or ends a story.
pub spec fn listing_after_mark(
  listing: Listing,
  plan: Plan,
  state: State,
  event: Event,
) -> Listing {
  if not (plan.request == event.function and state.is_at_request(event)) { return listing }
  if event.kind is :entered { return listing.begun(event) }
  listing.ended(event, plan.verdict(event, state.scene(event)) is :passed)
}

// Every match is noted. It can be shown if it's held, or if only `held_words` keeps it from that.
pub spec fn listing_after_firing(
  listing: Listing,
  plan: Plan,
  state: State,
  event: Event,
) -> Listing {
  if not fires_on(plan, event) or plan.request is none { return listing }

  match plan.answer(event, state.scene(event)) {
    :rejected => listing
    :passed(results) if obstacle_for(plan, state, event) is none | some(:hold_full) =>
      listing.noted(event, some(results))
    :passed(_) | :dropped(_) => listing.noted(event, none)
  }
}

pub spec fn requests_in(plans: [Plan]) -> [Size?] { plans.map(plan => plan.request) }
