// What any probe is told, whatever the tracer was shown before. These follow from its claims.

part of tracer

// A probe is told of a return's entry just when that call was remembered, and it's the call's own.
pub proof fn returns_are_paired(tracer: Tracer, event: Event, position: Int) {
  spec state = tracer.state_at(event, event.thread)
  spec plans = plans_of(tracer.probes)
  spec told = rules.state_at_turn(state, plans, position, event).scene(event).entry

  require event.kind is :returned(_)

  claim if told is some(entry) {
    not tracer.loses_track_at(event)
      and open_entry(tracer.history, event.thread, event.depth) == entry
      and entry.function == event.function
  }

  claim every entry in state.entries {
    if entry.depth == event.depth and entry.function == event.function { told == entry }
  }

  rules.outside_is_in_order(state.entries, event.depth + 1)
}

// Whatever events came before, no probe is told of an entry that's later than this event.
pub proof fn times_are_never_negative(tracer: Tracer, event: Event, position: Int) {
  spec state = tracer.state_at(event, event.thread)
  spec told = rules.state_at_turn(state, plans_of(tracer.probes), position, event).scene(event)

  claim if told.entry is some(entry) { entry.time <= event.time }
}

// No probe's filter, key, value or condition for keeping finds a value in a variable that no
// attached probe sets.
pub proof fn values_have_setters(tracer: Tracer, event: Event, position: Int) {
  spec state = tracer.state_at(event, event.thread)
  spec plans = plans_of(tracer.probes)
  spec told = rules.state_at_turn(state, plans, position, event).scene(event).variables

  claim rules.have_setters(told, plans)

  // The tracer's claim covers the thread between events, and this carries it to each probe's turn.
  rules.only_setters_give_values(state, plans, position, event)
}
