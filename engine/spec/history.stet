// Which entry is a return's own, given a list of the events that were seen. Only proofs keep it.

import ../../events { Event, Kind }
import ./meaning { Entry }

pub spec data Seen { kind: Kind, thread: Int, call: Entry }

pub spec fn seen_of(event: Event) -> Seen {
  Seen { kind: event.kind, thread: event.thread, call: entry_of(event) }
}

pub spec fn entry_of(event: Event) -> Entry {
  Entry {
    function: event.function,
    depth: event.depth,
    time: event.time,
    arguments: event.registers,
  }
}

// The entry of the call that a thread has open at this depth. It's the thread's latest entry at
// that depth, unless the thread has since ended, or has entered or left a call at that depth or
// outside it.
pub spec fn open_entry(history: [Seen], thread: Int, depth: Int) -> Entry? {
  last = history.last() else return none
  if last.thread == thread {
    if last.kind is :entered and last.call.depth == depth { return last.call }
    if last.kind is :thread_ended { return none }
    if last.kind is (:entered | :returned(_)) and last.call.depth <= depth { return none }
  }

  open_entry(history[..history.size - 1], thread, depth)
}

// The time of a thread's latest event, or 0 if it has had none or that was its end.
pub spec fn last_time_on(history: [Seen], thread: Int) -> Int {
  last = history.last() else return 0
  if last.thread != thread { return last_time_on(history[..history.size - 1], thread) }
  if last.kind is :thread_ended { 0 } else { last.call.time }
}

// Each call is deeper than those before it.
pub spec fn are_in_order(entries: [Entry]) -> Bool {
  every later in 0..entries.size {
    every at in 0..later { entries[at].depth < entries[later].depth }
  }
}

// The calls that are outside this depth.
pub spec fn outside(entries: [Entry], depth: Int) -> [Entry] {
  entries.filter(entry => entry.depth < depth)
}

// A call is remembered from its entry until it's over, and no longer. It's only left out if no
// probe needs it or there's no room.
pub spec fn remembered_after(
  entries: [Entry],
  event: Event,
  is_needed: Bool,
  room: Int,
) -> [Entry] {
  outer = outside(entries, event.depth)
  match event.kind {
    :thread_started => entries
    :entered => if is_needed and outer.size < room { outer + [entry_of(event)] } else { outer }
    :returned(_) => outer
    :thread_ended => []
  }
}

pub proof fn outside_twice(entries: [Entry], depth: Int) {
  claim outside(outside(entries, depth + 1), depth) == outside(entries, depth)
}
