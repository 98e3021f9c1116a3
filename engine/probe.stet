// The description of a probe, which is built up by a chain of calls.

import ../events { Count }
import ../values { Value, elapsed }
import ./histogram { Scale }

pub type Edge = on_entry | on_return
pub data Key { title: Text, value: Value }

pub type Action = histogram(Value, Scale) | set(Text, Value)

pub data Hold { request: Text, keep_if: Value }
pub data ListSize { requests: Count, events: Count }

// A probe with no function fires on all of them, and one with no action counts its events. It has
// all that it was asked for, even parts that don't go together, so that `attach` can refuse those.
pub data Probe {
  edge: Edge,
  function: Text?,
  filters: List<Value> = [],
  keys: List<Key> = [],
  max_groups: Count = 256,
  actions: List<Action> = [],
  holds: List<Hold> = [],
  lists: List<ListSize> = [],
}

// What it works out for an event that passes its filters: its keys, and then its action's value.
internal spec fn Probe.results(self) -> [Value] {
  @keys.map(key => key.value) + @actions.map(action => match action {
    :histogram(value, _) | :set(_, value) => value
  })
}

internal spec fn Probe.conditions(self) -> [Value] { @holds.map(hold => hold.keep_if) }

// Adds a filter. They're tried in order, so an earlier one can guard a later one.
pub fn Probe.when(take self, take condition: Value) -> Probe {
  claim result.filters == @filters + [condition] and Probe { ..result, filters: @filters } == self

  @filters.push(condition)
  self
}

// Adds a grouping key. The table has a row for each combination of the keys' values.
pub fn Probe.by(take self, title: Str, take value: Value) -> Probe {
  claim result.keys == @keys + [Key { title, value }] and Probe { ..result, keys: @keys } == self

  @keys.push(Key { title, value })
  self
}

// Sets how many rows the table has room for. Once it's full, events with new keys are dropped. If
// it's given twice, the last one counts.
pub fn Probe.room_for(take self, max_groups: Count) -> Probe {
  claim result.max_groups == max_groups and Probe { ..result, max_groups: @max_groups } == self

  Probe { ..self, max_groups }
}

// Keeps a histogram of a value in each row, with its exact minimum, maximum and sum. A probe may
// have one histogram, or set one variable.
pub fn Probe.histogram(take self, take value: Value, scale: Scale = :powers_of_two) -> Probe {
  claim result.actions == @actions + [:histogram(value, scale)]
  claim Probe { ..result, actions: @actions } == self

  @actions.push(:histogram(value, scale))
  self
}

// Sets a variable of the thread, and keeps no table. If such an event is dropped, the variable's
// value is lost until it's next set, and events that read it are dropped too.
pub fn Probe.set(take self, variable: Str, take value: Value) -> Probe {
  claim result.actions == @actions + [:set(variable, value)]
  claim Probe { ..result, actions: @actions } == self

  @actions.push(:set(variable, value))
  self
}

// Holds each event until its request returns, and keeps it only if the condition is true of that
// return. The request is the thread's outermost open call of the function with this name.
// Conditions add up and are tried in order, as filters are. They must all name the same request.
pub fn Probe.keep_if(take self, request: Str, take condition: Value) -> Probe {
  claim result.holds == @holds + [Hold { request, keep_if: condition }]
  claim Probe { ..result, holds: @holds } == self

  @holds.push(Hold { request, keep_if: condition })
  self
}

// Keeps an event only if its request takes more than this many cycles.
pub fn Probe.keep_if_slower(take self, request: Str, cycles: Int) -> Probe {
  claim result == @keep_if(request, :apply(:elapsed, :greater, :number(cycles)))

  @keep_if(request, elapsed().above(cycles))
}

// Lists the slowest of the requests that meet every condition for keeping, each with its first few
// events in order. The probe needs such a condition, and may have one list.
pub fn Probe.list_slowest(take self, requests: Count, events: Count) -> Probe {
  claim result.lists == @lists + [ListSize { requests, events }]
  claim Probe { ..result, lists: @lists } == self

  @lists.push(ListSize { requests, events })
  self
}
