// The terms that the tracer's claims are written in. Only proofs use this.

part of tracer

spec fn all_have_current_drafts(probes: [Attached], threads: [Thread]) -> Bool {
  opaque

  every probe in probes {
    has_current_drafts(probe.listing(), probe.plan.request, threads)
  }
}

spec fn has_current_drafts(listing: Listing, request: Size?, threads: [Thread]) -> Bool {
  opaque

  every number, thread in threads { listing.is_current(number, thread.entries(), request) }
}

spec fn all_calls_are_needed(threads: [Thread], plans: [Plan]) -> Bool {
  every thread in threads {
    every entry in thread.entries() { rules.is_needed(entry.function, plans) }
  }
}

spec fn variables_of(plans: [Plan]) -> [Variable] { plans.flat_map(plan => plan.variables) }

spec fn all_have_setters(threads: [Thread], plans: [Plan]) -> Bool {
  every thread in threads { rules.have_setters(thread.variables, plans) }
}

spec fn held_by(threads: [Thread], position: Int) -> Int {
  claim result >= 0

  threads.sum(thread => thread.state().held_by(position).size)
}

spec fn are_same_but_variables(threads: [Thread], before: [Thread], requests: [Size?]) -> Bool {
  threads.size == before.size and every number, thread in threads {
    thread.waits_for(requests)
      and thread.state() == State { ..before[number].state(), variables: thread.variables }
  }
}

spec fn Tracer.has_seen_the_same_as(self, before: Tracer) -> Bool {
  @history == before.history
    and @next_sequence == before.next_sequence
    and @missed_events == before.missed_events
}

// What this probe's table would give as its missed events.
spec fn Tracer.missed_by(self, probe: Attached) -> Int { @missed_events - probe.missed_before }

// How many events were missed just before this one.
spec fn Tracer.gap_before(self, event: Event) -> Int {
  max(event.sequence - (@next_sequence else event.sequence), 0)
}

// Whether this event shows that the machine was put back to an earlier state.
spec fn Tracer.is_put_back_before(self, event: Event) -> Bool {
  (@next_sequence is some(expected) and event.sequence < expected)
    or (event.thread < @limits.threads and event.time < last_time_on(@history, event.thread))
}

spec fn Tracer.loses_track_at(self, event: Event) -> Bool {
  @gap_before(event) > 0 or @is_put_back_before(event)
}

// What's known of a thread as this event arrives, which is nothing if the tracer has lost track.
spec fn Tracer.state_at(self, event: Event, number: Int) -> State {
  state = @threads[record_of(@threads, max(number, 0))].state()
  if @loses_track_at(event) { state.forgotten() } else { state }
}
