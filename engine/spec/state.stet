// What the tracer knows of a thread, as plain lists, and how that ought to change. Only proofs use
// this. `requests` has the request of each probe that holds its events, by the probe's position.

import ../../events { Event }
import ../held { HeldEvent, words_for }
import ../ledger { Reason }
import ../threads { Setting }
import ./history { entry_of }
import ./meaning { Entry, Scene }

pub spec data State {
  has_room: Bool,
  room_for_calls: Int,
  room_for_words: Int,
  entries: List<Entry>,  // The outermost is first.
  variables: List<Setting>,
  held: List<HeldEvent>,
}

pub spec fn is_open(entries: [Entry], request: Size?) -> Bool {
  entries.any(entry => request is some(function) and entry.function == function)
}

pub spec fn request_of(event: HeldEvent, requests: [Size?]) -> Size? {
  if event.probe < requests.size { requests[event.probe] } else { none }
}

pub spec fn State.held_by(self, position: Int) -> [HeldEvent] {
  @held.filter(event => event.probe == position)
}

// The events of one probe that are let go if only these calls are left open.
pub spec fn State.let_go(self, position: Int, request: Size?, entries: [Entry]) -> [HeldEvent] {
  if is_open(entries, request) { [] } else { @held_by(position) }
}

pub spec fn State.why_call_is_missing(self) -> Reason {
  if not @has_room { return :too_many_threads }
  if @entries.size == @room_for_calls { :too_many_calls } else { :entry_not_seen }
}

pub spec fn State.scene(self, event: Event) -> Scene {
  Scene {
    entry: if @entries.last() is some(last)
        and last.depth == event.depth
        and last.function == event.function {
      some(last)
    } else {
      none
    },
    why_not: @why_call_is_missing(),
    variables: @variables,
  }
}

pub spec fn outermost_call(entries: [Entry], function: Int) -> Entry? {
  entries.first_where(entry => entry.function == function)
}

pub spec fn State.is_at_request(self, event: Event) -> Bool {
  outermost_call(@entries, event.function) is some(entry) and entry.depth == event.depth
}

pub spec fn State.entering(self, event: Event) -> State {
  if @entries.size < @room_for_calls {
    State { ..self, entries: @entries + [entry_of(event)] }
  } else {
    self
  }
}

pub spec fn State.with_all_variables(self, setting: Setting) -> State {
  State { ..self, variables: @variables.map(_ => setting) }
}

pub spec fn State.with_unset(self, variable: Size?) -> State {
  if variable is some(number) and number < @variables.size {
    State { ..self, variables: @variables.with_item_at(number, :unset) }
  } else {
    self
  }
}

pub spec fn State.forgotten(self) -> State {
  State { ..@with_all_variables(:lost), entries: [], held: [] }
}

pub spec fn State.without_probe(self, removed: Size) -> State {
  others = @held.filter(event => event.probe != removed)
  State { ..self, held: others.map(event => event.renumbered(removed)) }
}

// Only these calls are left open. An event is held for as long as any call of its request is.
pub spec fn State.leaving(self, entries: [Entry], requests: [Size?]) -> State {
  State {
    ..self,
    entries,
    held: @held.filter(event => is_open(entries, request_of(event, requests))),
  }
}

pub spec fn State.obstacle_to_holding(self, request: Size, event: Event, results: Int) -> Reason? {
  opaque

  if event.callers.size >= event.depth and not (event.callers + [event.function]).has(request) {
    return :no_request
  }

  if @entries.first_where(entry => entry.function == request) is some(first) {
    if event.callers.find(request) is some(outermost) and outermost < first.depth {
      return :no_request
    }

    if event.callers.size < event.depth { return :no_callers }
    used = @held.sum(each => words_for(each.results.size))
    if used + words_for(results) <= @room_for_words { none } else { :hold_full }
  } else if @why_call_is_missing() is :entry_not_seen {
    :no_request
  } else {
    @why_call_is_missing()
  }
}

pub proof fn leaving_twice(state: State, first: [Entry], second: [Entry], requests: [Size?]) {
  require second.is_prefix_of(first)
  decreases state.held.size
  claim state.leaving(first, requests).leaving(second, requests) == state.leaving(second, requests)
  claim every position, request in requests {
    state.leaving(first, requests).held_by(position)
      == if is_open(first, request) { state.held_by(position) } else { [] }
  }

  if state.held.last() is some(last) {
    rest = state.held[..state.held.size - 1]
    prove if is_open(second, request_of(last, requests)) {
      is_open(first, request_of(last, requests))
    }

    leaving_twice(State { ..state, held: rest }, first, second, requests)
  }
}
