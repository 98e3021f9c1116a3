// The calls that a user makes to describe a probe. The plain tracer reads these, and never the
// Probe that they build, so that it notices if a call is lost on the way.

import probes { Edge, Probe, Scale, on_any_entry, on_any_return, on_entry, on_return }
import probes/events { Count }
import probes/values { Value, elapsed }

pub type Part =
  | when(Value)
  | by(Value)
  | room_for(Count)
  | histogram(Value, Scale)
  | set(Text, Value)
  | keep_if(Text, Value)
  | keep_if_slower(Text, Int)
  | list_slowest(Count, Count)

pub data Description { edge: Edge, function: Text?, parts: List<Part> }

// Makes the calls, for the real tracer.
pub fn Description.build(self) -> Probe {
  var probe = if @function is some(name) {
    if @edge is :on_entry { on_entry(name) } else { on_return(name) }
  } else {
    if @edge is :on_entry { on_any_entry() } else { on_any_return() }
  }

  for part in @parts {
    probe = match part {
      :when(condition) => probe.when(condition)
      :by(value) => probe.by("key", value)
      :room_for(rows) => probe.room_for(rows)
      :histogram(value, scale) => probe.histogram(value, scale)
      :set(name, value) => probe.set(name, value)
      :keep_if(request, condition) => probe.keep_if(request, condition)
      :keep_if_slower(request, cycles) => probe.keep_if_slower(request, cycles)
      :list_slowest(requests, events) => probe.list_slowest(requests, events)
    }
  }

  probe
}

// All that the calls asked for, sorted by kind, with each kind in the order given.
pub data Asked {
  edge: Edge,
  function: Text?,
  filters: List<Value> = [],
  keys: List<Value> = [],
  rooms: List<Count> = [],
  histograms: List<(Value, Scale)> = [],
  sets: List<(Text, Value)> = [],
  conditions: List<(Text, Value)> = [],  // For keeping, each with its request.
  lists: List<(Count, Count)> = [],      // The requests, and the events of each.
}

pub fn Description.asked(self) -> Asked {
  var asked = Asked { edge: @edge, function: @function }
  for part in @parts {
    match part {
      :when(condition) => asked.filters.push(condition)
      :by(value) => asked.keys.push(value)
      :room_for(rows) => asked.rooms.push(rows)
      :histogram(value, scale) => asked.histograms.push((value, scale))
      :set(name, value) => asked.sets.push((name, value))
      :keep_if(request, condition) => asked.conditions.push((request, condition))
      :keep_if_slower(request, cycles) => asked.conditions.push((request, elapsed().above(cycles)))
      :list_slowest(requests, events) => asked.lists.push((requests, events))
    }
  }

  asked
}

// Whether README.md says that attaching is refused.
pub fn Asked.is_refused(self) -> Bool {
  requests = Set.of(@conditions.map(((request, _)) => request))
  needs_table = @keys.size > 0 or @conditions.size > 0
  if @lists.size > 1 or (@lists.size > 0 and @conditions.is_empty()) { return true }
  requests.size > 1 or @histograms.size + @sets.size > 1 or (@sets.size > 0 and needs_table)
}
