// Takes in an event, notices any gap or putting back before it, and hands it to dispatch.stet.

part of tracer

// Fires the probes that are attached where this event happened. Show the tracer each of the
// machine's events in turn. If some are skipped, it says so, and forgets what it knew of each
// thread. It also forgets that if the sequence or a thread's time runs backwards, since the machine
// must have been put back.
pub fn Tracer.observe(edit self, event: Event) {
  require event.core < @layout.cores, event.function < @layout.functions.size
  spec plans = plans_of(old @probes)
  spec state = (old self).state_at(event, event.thread)
  spec has_lost_track = (old self).loses_track_at(event)
  spec gap = (old self).gap_before(event)

  claim never allocates
  claim never frees
  claim terminates
  claim @next_sequence == event.sequence + 1
  claim @missed_events == old @missed_events + gap
  claim every position, probe in old @probes {
    @missed_by(@probes[position]) == (old self).missed_by(probe) + gap
  }

  claim are_same_probes(@probes, old @probes) and @allowance.used == old @allowance.used
  claim @history == (if has_lost_track { [] } else { old @history }) + [seen_of(event)]

  // The event's thread and every probe change just as rules.stet says, and no other thread does.
  claim @threads.size == old @threads.size
  claim every number, thread in @threads {
    thread.state()
      == if number == record_of(@threads, event.thread) {
        rules.state_after(state, plans, event)
      } else {
        (old self).state_at(event, number)
      }
  }

  claim every position, probe in old @probes {
    books = probe.books().abandoned(if has_lost_track { probe.ledger.held } else { 0 })
    @probes[position].books() == rules.books_after(books, position, state, plans, event)
  }

  claim every position, probe in old @probes {
    @probes[position].listing()
      == rules.listing_after(probe.listing(), position, state, plans, event)
  }

  // An event is matched once by each probe that's attached here and doesn't reject it.
  claim every position, probe in old @probes {
    scene = rules.state_at_turn(state, plans, position, event).scene(event)
    is_match =
      rules.fires_on(probe.plan, event) and probe.plan.answer(event, scene) is not :rejected
    @probes[position].ledger.matched == probe.ledger.matched + Int(is_match)
  }

  // A probe that holds its events only adds to its table at the return of its request's outermost
  // remembered call, and only if all of its conditions are true of that return.
  claim every position, probe in old @probes {
    scene = rules.state_at_turn(state, plans, plans.size, event).scene(event)
    if probe.plan.request is some(request)
        and @probes[position].totals.samples != probe.totals.samples {
      event.kind is :returned(_)
        and event.function == request
        and not is_open(outside(state.entries, event.depth), request)
        and probe.plan.verdict(event, scene) is :passed
    }
  }

  // A call that a probe needs is remembered until it's over.
  claim @threads[record_of(@threads, event.thread)].entries() == remembered_after(
    state.entries,
    event,
    rules.is_needed(event.function, plans),
    state.room_for_calls,
  )

  // This spares the last step a long search.
  prove are_in_order(state.entries)

  if @next_sequence is some(expected) and event.sequence != expected {
    // The sequence jumps forward after a gap, and back after a putting back, which misses nothing.
    if event.sequence > expected { @missed_events += event.sequence - expected }
    @forget_threads()
  } else if @time_runs_backwards(event) {
    @forget_threads()
  }

  proof rules.calls_are_remembered(state, plans, event)
  spec ready = @probes
  @next_sequence = event.sequence + 1
  @handle(event)
  proof all_changes_are_fair(ready, @probes, state, plans, event)
}

inline fn Tracer.handle(edit self, event: Event) {
  spec own = record_of(old @threads, event.thread)
  spec plans = plans_of(old @probes)
  spec state = (old @threads)[own].state()

  proved require event.thread >= @limits.threads
    or last_time_on(@history, event.thread) <= event.time
  claim are_same_probes(@probes, old @probes) and @history == old @history + [seen_of(event)]
  claim identical(@threads, (old @threads).with_item_at(own, @threads[own]))
  claim @threads[own].state() == rules.state_after(state, plans, event)
  claim every position, probe in old @probes {
    @probes[position].books() == rules.books_after(probe.books(), position, state, plans, event)
  }

  claim every position, probe in old @probes {
    @probes[position].listing()
      == rules.listing_after(probe.listing(), position, state, plans, event)
  }

  thread = find_record(@threads, event.thread)
  dispatch.handle(event, @sites[event.function], edit @threads[thread], edit @probes, edit @slots)
  @threads[thread].set_last_time(if event.kind is :thread_ended { 0 } else { event.time })
  @history = proof_only(@history + [seen_of(event)])

  proof nothing_else_differs(@probes, old @probes)
  proof rules.calls_are_remembered(state, plans, event)
  proof rules.only_setters_give_values(state, plans, plans.size, event)
  proof ledgers_follow_event(old @probes, @probes, old @threads, @threads[own], event)
  proof lists_follow_event(old @probes, @probes, old @threads, @threads[own], event)
}

// This shows a putting back even if the sequence runs on.
inline fn Tracer.time_runs_backwards(self, event: Event) -> Bool {
  event.thread < @limits.threads and event.time < @threads[event.thread].last_time
}

// After a gap or a putting back, any call may have ended, and another just like it begun, and any
// variable may have been due to change.
fn Tracer.forget_threads(edit self) {
  claim are_same_probes(@probes, old @probes) and @history.is_empty()
  claim have_same_lists(@probes, old @probes)
  claim @missed_events == old @missed_events
  claim @threads.size == old @threads.size
  claim every number, thread in old @threads {
    @threads[number].state() == thread.state().forgotten()
  }

  claim every position, probe in old @probes {
    @probes[position].books() == probe.books().abandoned(probe.ledger.held)
  }

  for done in 0..@threads.size {
    invariant are_same_probes(@probes, old @probes) and have_same_lists(@probes, old @probes)
    invariant are_forgotten_up_to(done, @threads, old @threads, requests_of(old @probes))
    invariant have_abandoned_all_of((old @threads)[..done], @probes, old @probes)

    proof nothing_else_differs(@probes, old @probes)
    holding.unwind(edit @threads[done], edit @probes, 0)
    prove @threads[done].entries().is_empty()
    @threads[done].set_all_variables(:lost)
    @threads[done].set_last_time(0)
  }

  proof nothing_else_differs(@probes, old @probes)
  prove every position in 0..@probes.size { held_by(@threads, position) == 0 }
  @history = proof_only([])
}
