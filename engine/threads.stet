// What the tracer remembers about each thread.

import ../assembly { Registers, register_count }
import ../events { Event, Time }
import ./heap { block_bytes }
import ./held { Held, HeldEvent }
import ./ledger { Reason }
import ./spec/meaning { Entry }
import ./spec/state { State, is_open, request_of }

pub type Limit = Int where 0 <= it < 1 << 32

// How a tracer's memory for threads is divided. It's all set aside when the tracer is made.
pub data Limits {
  // Threads with lower numbers than this are remembered. The others can still be counted.
  threads: Limit = 32,

  // For each thread, how many calls can be timed at once. Only those that a probe needs take room.
  open_calls: Limit = 32,

  // How many different variables the attached probes may name.
  variables: Limit = 8,

  // Each thread's room for held events. One takes two words, and another for each key and value.
  held_words: Limit = 512,
}

const thread_bytes = 112
const open_call_bytes = 112
const variable_bytes = 16

internal fn Limits.bytes_needed(self) -> i128 {
  each = block_bytes(open_call_bytes * @open_calls)
    + block_bytes(variable_bytes * @variables)
    + block_bytes(8 * @held_words)
  block_bytes(thread_bytes * (@threads + 1)) + each * @threads
}

internal data OpenCall {
  function: Size,
  depth: Size,
  entered_at: Time,
  arguments: Registers,
  held_from: Size = 0,       // Any events that wait for this call come after this many held words.
  is_awaited: Bool = false,  // Whether any events have been held for this call.
}

internal spec fn OpenCall.entry(self) -> Entry {
  Entry { function: @function, depth: @depth, time: @entered_at, arguments: @arguments }
}

// A variable is `lost` if a change to it may have been missed.
internal type Setting = unset | lost | known(Int)

internal type Thread {
  internal readonly has_room: Bool,

  // The first `open` of these have been entered and haven't returned. The outermost is first.
  calls: List<OpenCall>,
  open: Size = 0,

  internal readonly variables: List<Setting>,
  internal readonly held: Held,

  // The time of its last event. It's 0, which no time is before, if there's none to compare with.
  internal readonly last_time: Time = 0,
}
  claim @open <= @calls.size
  claim @has_room or @variables.is_empty()
  claim every at in 0..@open { @held.is_mark(@calls[at].held_from) }
  claim every at in 0..@open { not @calls[at].is_awaited or @is_outermost(at) }
  claim every inner in 0..@open {
    every outer in 0..inner {
      @calls[outer].depth < @calls[inner].depth
        and @calls[outer].held_from <= @calls[inner].held_from
    }
  }

internal spec fn Thread.open_calls(self) -> [OpenCall] { @calls[..@open] }
internal spec fn Thread.entries(self) -> [Entry] { @open_calls().map(call => call.entry()) }
internal spec fn Thread.room_for_calls(self) -> Int { @calls.size }

internal spec fn Thread.state(self) -> State {
  State {
    has_room: @has_room,
    room_for_calls: @calls.size,
    room_for_words: @held.room(),
    entries: @entries(),
    variables: @variables,
    held: @held.events(),
  }
}

spec fn Thread.is_outermost(self, at: Int) -> Bool {
  0 <= at < @calls.size and every outer in 0..at { @calls[outer].function != @calls[at].function }
}

// Each held event waits for the outermost open call of its probe's request, and closing that call
// will find it.
internal spec fn Thread.waits_for(self, requests: [Size?]) -> Bool {
  opaque

  (every event in @held.events() {
    any at in 0..@open {
      @calls[at].is_awaited and request_of(event, requests) == @calls[at].function
    }
  })
    and every at in 0..@open {
      if @is_outermost(at) {
        every event in @held.events_before(@calls[at].held_from) {
          event.probe < requests.size and request_of(event, requests) != @calls[at].function
        }
      }
    }
}

// There's a record for each thread within the limit, and then a spare one that all the rest share.
// That lets their events take the same path as any other's. The spare has no room, so one thread
// never finds another's calls, variables or held events in it.
internal fn make_threads(limits: Limits) -> List<Thread> {
  claim are_new_threads(result, limits)

  blank = OpenCall { function: 0, depth: 0, entered_at: 0, arguments: [0; register_count] }
  List.filled_by(limits.threads + 1, number => {
    if number == limits.threads {
      return Thread { has_room: false, calls: [], variables: [], held: Held(0) }
    }

    Thread {
      has_room: true,
      calls: List.filled(limits.open_calls, blank),
      variables: List.filled(limits.variables, Setting.unset),
      held: Held(limits.held_words),
    }
  })
}

internal spec fn spare_record(threads: [Thread]) -> Int { threads.size - 1 }

// The position of the record that a thread with this number uses: its own, or else the spare.
internal spec fn record_of(threads: [Thread], number: Int) -> Int {
  min(number, spare_record(threads))
}

internal inline fn find_record(threads: [Thread], number: Size) -> Int {
  claim result == record_of(threads, number)

  min(number, threads.size - 1)
}

// Each has the room that the limits give it, and nothing in that room.
internal spec fn are_new_threads(threads: [Thread], limits: Limits) -> Bool {
  threads.size == limits.threads + 1 and every number, thread in threads {
    has_room = number < limits.threads
    thread.state() == State {
      has_room,
      room_for_calls: if has_room { limits.open_calls } else { 0 },
      room_for_words: if has_room { limits.held_words } else { 0 },
      entries: [],
      variables: range_list(0, if has_room { limits.variables } else { 0 }).map(_ => Setting.unset),
      held: [],
    }
  }
}

// If there's no room, the call isn't remembered, and a probe that needs it reports that later.
internal inline fn Thread.enter(edit self, event: Event) {
  proved require every call in @open_calls() { call.depth < event.depth }
  claim @state() == (old self).state().entering(event)
  claim every requests: List<Size?> {
    if (old self).waits_for(requests) { @waits_for(requests) }
  }

  if @open == @calls.size { return }

  @calls[@open] = OpenCall {
    function: event.function,
    depth: event.depth,
    entered_at: event.time,
    arguments: event.registers,
    held_from: @held.used,
  }

  @open += 1
}

internal inline fn Thread.innermost(self) -> read OpenCall? {
  from self

  @calls[..@open].last()
}

// The entry that belongs to a return. Deeper calls must have been closed. Matching on the depth
// keeps a call whose entry wasn't seen from taking that of an outer call of the same function.
internal inline fn Thread.call_ending_at(self, event: Event) -> read OpenCall? {
  from self

  call = try @innermost()
  if call.depth == event.depth and call.function == event.function { call } else { none }
}

// Whether this event enters or leaves the outermost remembered call of its function.
internal fn Thread.is_at_request(self, event: Event) -> Bool {
  claim result == @state().is_at_request(event)

  @calls[..@open].first_where(call => call.function == event.function)?.depth == event.depth
}

// Outer calls were there when this one began, so if they fill the list now, they filled it then.
internal fn Thread.why_call_is_missing(self) -> Reason {
  if not @has_room {
    :too_many_threads
  } else if @open == @calls.size {
    :too_many_calls
  } else {
    :entry_not_seen
  }
}

// Holds an event for the outermost call of `request`, or gives the first reason that it can't.
internal inline fn Thread.hold(
  edit self,
  request: Size,
  event: Event,
  probe: Size,
  results: [Int],
) -> Reason? {
  spec before = (old self).state()

  claim result == before.obstacle_to_holding(request, event, results.size)

  // An event whose callers show that it's outside any request is never blamed on a limit.
  claim if event.callers.size >= event.depth
      and not (event.callers + [event.function]).has(request) {
    result == :no_request
  }

  // An event is never left to be judged by an inner call of its request, whatever calls are really
  // open around it beyond those that it gives.
  claim every left_out: List<Size> {
    if result is none
        and left_out.size == max(event.depth - event.callers.size, 0)
        and (event.callers + left_out).find(request) is some(outermost) {
      @entries().any(entry => entry.function == request and entry.depth <= outermost)
    }
  }

  claim @state()
    == if result is none {
      State { ..before, held: before.held + [HeldEvent { probe, results }] }
    } else {
      before
    }

  claim every requests: List<Size?> {
    if (old self).waits_for(requests) and probe < requests.size and requests[probe] == request {
      @waits_for(requests)
    }
  }

  found = @calls[..@open].find_where(each => each.function == request)
  if @is_unseen(request, found, event) or callers_rule_out(request, event) { return :no_request }
  call = found else return @why_call_is_missing()  // By now, this is one of the limits.
  if event.callers.size < event.depth { return :no_callers }
  if not @held.add(probe, results) { return :hold_full }
  @calls[call].is_awaited = true
  none
}

// Whether no request was seen to begin around this event, through no fault of a limit. `found` is
// the position of the request's outermost remembered call.
inline fn Thread.is_unseen(self, request: Size, found: Size?, event: Event) -> Bool {
  call = found else return @why_call_is_missing() is :entry_not_seen

  // A call further out may have begun before any probe needed it, or among missed events.
  event.callers.first_items(@calls[call].depth).has(request)
}

// Whether the event itself shows that no call of the request is open. That overrides a remembered
// call, which may be left from before a putting back that the tracer couldn't tell. It may read
// every caller, so it's only asked if `is_unseen` hasn't settled the matter.
inline fn callers_rule_out(request: Size, event: Event) -> Bool {
  event.callers.size >= event.depth and event.function != request and not event.callers.has(request)
}

// Forgets the innermost call, and the events that were held for it. `waits_for_it` says whether a
// probe's request is that call's function.
internal inline fn Thread.close(edit self, waits_for_it: fn(Size) -> Bool) {
  require @open > 0
  claim @open_calls() == (old self).open_calls()[..old @open - 1]
  claim @room_for_calls() == (old self).room_for_calls()
  claim every requests: List<Size?> {
    if (old self).waits_for(requests)
        and (every event in (old @held).events() {
          waits_for_it(event.probe) == (request_of(event, requests) == @calls[@open].function)
        }) {
      @waits_for(requests) and @state() == (old self).state().leaving(@entries(), requests)
    }
  }

  spec before = self
  @open -= 1
  call = @calls[@open]
  if call.is_awaited {
    @held.retain(call.held_from, probe => not waits_for_it(probe))
  }

  prove every requests: List<Size?> {
    if before.waits_for(requests)
        and (every event in before.held.events() {
          waits_for_it(event.probe) == (request_of(event, requests) == call.function)
        }) {
      @held.events()
        == before.held.events().filter(event => is_open(@entries(), request_of(event, requests)))
    }
  } by {
    all = before.held.events()
    earlier = before.held.events_before(call.held_from)
    prove every event in all {
      is_open(@entries(), request_of(event, requests))
        == not (call.is_awaited and waits_for_it(event.probe))
    }

    if call.is_awaited {
      prove all == earlier + all[earlier.size..]
      prove earlier.filter(event => is_open(@entries(), request_of(event, requests))) == earlier
      prove all[earlier.size..].filter(event => is_open(@entries(), request_of(event, requests)))
        == all[earlier.size..].filter(event => not waits_for_it(event.probe))
    }
  }
}

// Does all that detaching the probe at this position means for one thread. `stale` is the variable
// that only that probe set, and `is_needed` says whether another probe needs a function's calls.
internal inline fn Thread.detach(
  edit self,
  removed: Size,
  stale: Size?,
  is_needed: fn(Int) -> Bool,
) {
  spec before = (old self).state()

  claim @state() == State {
    ..before.without_probe(removed).with_unset(stale),
    entries: before.entries.filter(entry => is_needed(entry.function)),
  }

  claim every requests: List<Size?> {
    if (old self).waits_for(requests)
        and removed < requests.size
        and (every entry in before.entries {
          is_needed(entry.function)
            or every request in requests.without(removed) { request != entry.function }
        }) {
      @waits_for(requests.without(removed))
    }
  }

  @remove_events_of(removed)
  if stale is some(variable) { @set_variable(variable, :unset) }
  @retain_calls(is_needed)
}

// Lets go of a probe's held events, and moves those of the later probes down a position.
fn Thread.remove_events_of(edit self, removed: Size) {
  claim @state() == (old self).state().without_probe(removed)
  claim every requests: List<Size?> {
    if (old self).waits_for(requests) and removed < requests.size {
      @waits_for(requests.without(removed))
    }
  }

  @held.retain(0, probe => probe != removed)
  @held.renumber(removed)

  // The events that are left have moved, so a call's `held_from` may now be in the middle of one,
  // or past some that wait for it. 0 is always right, and only makes closing the call search more.
  for edit call in @calls[..@open] { call.held_from = 0 }
}

// Forgets the open calls whose functions don't pass the test, which frees their room.
inline fn Thread.retain_calls(edit self, is_needed: fn(Int) -> Bool) {
  spec before = (old self).state()

  claim @state()
    == State { ..before, entries: before.entries.filter(entry => is_needed(entry.function)) }
  claim every requests: List<Size?> {
    if (old self).waits_for(requests)
        and (every entry in before.entries {
          is_needed(entry.function) or every request in requests { request != entry.function }
        }) {
      @waits_for(requests)
    }
  }

  spec all = @open_calls()
  spec var sources: List<Int> = []  // Where each call that's kept came from.
  var kept = 0
  for at in 0..@open {
    invariant kept == sources.size and kept <= at and @calls.size == old @calls.size
    invariant every later in at..@open { @calls[later] == all[later] }
    invariant every to, from in sources {
      0 <= from < at and @calls[to] == all[from] and is_needed(all[from].function)
    }

    invariant every inner in 0..kept {
      every outer in 0..inner { sources[outer] < sources[inner] }
    }

    invariant every from in 0..at {
      if is_needed(all[from].function) { sources.has(from) }
    }

    invariant @calls[..kept].map(call => call.entry())
      == before.entries[..at].filter(entry => is_needed(entry.function))

    if not is_needed(@calls[at].function) { continue }
    @calls[kept] = @calls[at]
    spec sources = sources + [at]
    kept += 1
  }

  @open = kept
}

internal inline fn Thread.set_last_time(edit self, time: Time) {
  claim @state() == (old self).state()
  claim every requests: List<Size?> { @waits_for(requests) == (old self).waits_for(requests) }

  @last_time = time
}

// Returns none if this thread has no room for variables.
internal inline fn Thread.variable(self, number: Size) -> Setting? {
  if @has_room { @variables[number] } else { none }
}

// Returns false if this thread has no room for variables.
internal inline fn Thread.set_variable(edit self, number: Size, value: Setting) -> ignorable Bool {
  claim every requests: List<Size?> { @waits_for(requests) == (old self).waits_for(requests) }

  if @has_room { @variables[number] = value }
  @has_room
}

internal fn Thread.set_all_variables(edit self, value: Setting) {
  claim @state() == (old self).state().with_all_variables(value)
  claim every requests: List<Size?> { @waits_for(requests) == (old self).waits_for(requests) }

  @variables.fill(value)
}

// Closing a call lets go of just the events that were held for it, and those came after it began.
internal proof fn what_is_let_go(thread: Thread, requests: [Size?]) {
  require thread.waits_for(requests), thread.open_calls().size > 0

  spec call = thread.open_calls()[thread.open_calls().size - 1]
  spec outer = thread.entries()[..thread.entries().size - 1]

  claim thread.held.is_mark(call.held_from)
  claim if call.is_awaited {
    every event in thread.held.events_before(call.held_from) {
      request_of(event, requests) != call.function
    }
  }

  claim every position, request in requests {
    thread.state().let_go(position, request, outer)
      == if call.is_awaited and request == call.function {
        thread.state().held_by(position)
      } else {
        []
      }
  }
}

internal proof fn new_probe_holds_nothing(thread: Thread, requests: [Size?], request: Size?) {
  require thread.waits_for(requests)
  claim thread.waits_for(requests + [request]) and thread.state().held_by(requests.size).is_empty()
}
