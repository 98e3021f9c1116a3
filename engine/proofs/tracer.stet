// The lemmas and loop invariants that carry the tracer's claims through each change.

part of tracer

// Attaching

proof fn room_for_a_probe(threads: [Thread], before: [Thread], requests: [Size?], request: Size?) {
  require are_same_but_variables(threads, before, requests)
  claim every thread in threads { thread.waits_for(requests + [request]) }
  claim every position in 0..requests.size {
    held_by(threads, position) == held_by(before, position)
  }

  claim held_by(threads, requests.size) == 0

  if threads.size > 0 {
    new_probe_holds_nothing(threads[0], requests, request)
    room_for_a_probe(threads[1..], before[1..], requests, request)
  }
}

proof fn setters_stay(threads: [Thread], plans: [Plan], added: Plan) {
  require all_have_setters(threads, plans)
  claim all_have_setters(threads, plans + [added])
}

// This spares `attach` a long search.
proof fn one_more_charge(probes: [Attached], added: Attached) {
  claim (probes + [added]).sum(probe => probe.charge)
    == probes.sum(probe => probe.charge) + added.charge
}

proof fn drafts_outlast_attaching(
  others: [Attached],
  probes: [Attached],
  before: [Thread],
  threads: [Thread],
) {
  require probes.size == others.size + 1, identical(probes, others + [probes[others.size]])
  require probes[others.size].listing().drafts.all(draft => draft is none)
  require all_have_current_drafts(others, before), threads.size == before.size
  require every number, thread in threads { thread.entries() == before[number].entries() }
  claim all_have_current_drafts(probes, threads)

  prove every probe in others {
    has_current_drafts(probe.listing(), probe.plan.request, threads)
  }
}

// Detaching

proof fn one_probe_fewer(probes: [Attached], removed: Size) {
  require removed < probes.size
  claim requests_of(probes.without(removed)) == requests_of(probes).without(removed)
  claim every variable in variables_of(plans_of(probes.without(removed))) {
    variables_of(plans_of(probes)).has(variable)
  }
}

spec fn has_detached(
  thread: Thread,
  before: Thread,
  removed: Size,
  stale: Size?,
  others: [Attached],
) -> Bool {
  thread.state() == rules.state_after_detaching(before.state(), removed, stale, plans_of(others))
    and thread.waits_for(requests_of(others))
}

proof fn sites_show_needed_calls(sites: [Site], plans: [Plan], entries: [Entry]) {
  require every function, site in sites { site.is_for(function, plans) }
  require every entry in entries { 0 <= entry.function < sites.size }
  claim every entry in entries {
    sites[entry.function].is_needed == rules.is_needed(entry.function, plans)
  }

  claim entries.filter(entry => sites[entry.function].is_needed)
    == rules.needed_calls(entries, plans)
}

proof fn ledgers_outlast_detaching(
  probes: [Attached],
  removed: Size,
  before: [Thread],
  threads: [Thread],
) {
  require removed < probes.size, threads.size == before.size
  require every position, probe in probes { probe.ledger.held == held_by(before, position) }
  require every number, thread in threads {
    thread.state().held == before[number].state().without_probe(removed).held
  }

  claim every position, probe in probes.without(removed) {
    probe.ledger.held == held_by(threads, position)
  } by {
    others_move_down(threads, before, removed, position)
  }
}

proof fn others_move_down(threads: [Thread], before: [Thread], removed: Size, position: Int) {
  require threads.size == before.size, position >= 0
  require every number, thread in threads {
    thread.state().held == before[number].state().without_probe(removed).held
  }

  claim held_by(threads, position)
    == held_by(before, if position < removed { position } else { position + 1 })

  if threads.size > 0 {
    moves_down(before[0].state(), removed, position)
    others_move_down(threads[1..], before[1..], removed, position)
  }
}

proof fn moves_down(state: State, removed: Size, position: Int) {
  require position >= 0
  decreases state.held.size
  claim state.without_probe(removed).held_by(position).size
    == state.held_by(if position < removed { position } else { position + 1 }).size

  if state.held.last() is some(last) {
    rest = state.held[..state.held.size - 1]
    moves_down(State { ..state, held: rest }, removed, position)
  }
}

proof fn drafts_outlast_detaching(
  probes: [Attached],
  removed: Size,
  before: [Thread],
  threads: [Thread],
) {
  require removed < probes.size, all_have_current_drafts(probes, before)
  require threads.size == before.size
  require every number, thread in threads {
    thread.entries()
      == rules.needed_calls(before[number].entries(), plans_of(probes.without(removed)))
  }

  claim all_have_current_drafts(probes.without(removed), threads)

  others = probes.without(removed)
  prove every probe in others {
    has_current_drafts(probe.listing(), probe.plan.request, threads)
  } by {
    prove every number, thread in threads {
      probe.listing().is_current(number, thread.entries(), probe.plan.request)
    } by {
      if probe.plan.request is some(request) {
        rules.needed_calls_stay(before[number].entries(), request, plans_of(others))
      }
    }
  }
}

// Restarting

proof fn drafts_outlast_restarting(before: [Attached], probes: [Attached], threads: [Thread]) {
  require all_have_current_drafts(before, threads), probes.size == before.size
  require every position, probe in probes {
    probe.listing().drafts == before[position].listing().drafts
      and probe.plan.request == before[position].plan.request
  }

  claim all_have_current_drafts(probes, threads)

  prove every position, probe in probes {
    has_current_drafts(probe.listing(), probe.plan.request, threads)
  } by {
    prove has_current_drafts(before[position].listing(), probe.plan.request, threads)
  }
}

// Observing

// Each probe's books have changed as the rules say, for an event on a thread in this state.
spec fn have_books_after(
  probes: [Attached],
  before: [Attached],
  state: State,
  event: Event,
) -> Bool {
  probes.size == before.size and every position, probe in before {
    probes[position].books()
      == rules.books_after(probe.books(), position, state, plans_of(before), event)
  }
}

proof fn all_changes_are_fair(
  before: [Attached],
  probes: [Attached],
  state: State,
  plans: [Plan],
  event: Event,
) {
  require plans == plans_of(before), plans.size <= Size.largest()
  require have_books_after(probes, before, state, event), are_in_order(state.entries)
  claim every position in 0..plans.size {
    rules.is_fair_change(
      probes[position].books(),
      before[position].books(),
      position,
      state,
      plans,
      event,
    )
  } by {
    rules.changes_are_fair(before[position].books(), position, state, plans, event)
  }
}

// `threads` are those from before the event, and `changed` is its own thread afterwards.
proof fn ledgers_follow_event(
  before: [Attached],
  probes: [Attached],
  threads: [Thread],
  changed: Thread,
  event: Event,
) {
  require threads.size > 0, before.size <= Size.largest()

  spec own = record_of(threads, event.thread)
  spec state = threads[own].state()
  spec plans = plans_of(before)

  require changed.state() == rules.state_after(state, plans, event)
  require have_books_after(probes, before, state, event)
  require every position, probe in before { probe.ledger.held == held_by(threads, position) }

  claim every position in 0..probes.size {
    probes[position].ledger.held == held_by(threads.with_item_at(own, changed), position)
  } by {
    rules.held_events_are_entered(before[position].books(), position, state, plans, event)
    one_thread_changes(threads, own, changed, position)
  }
}

proof fn one_thread_changes(threads: [Thread], number: Int, changed: Thread, position: Int) {
  require 0 <= number < threads.size
  claim held_by(threads.with_item_at(number, changed), position)
    == held_by(threads, position)
      - threads[number].state().held_by(position).size
      + changed.state().held_by(position).size
}

proof fn lists_follow_event(
  before: [Attached],
  probes: [Attached],
  threads: [Thread],
  changed: Thread,
  event: Event,
) {
  require threads.size > 0, probes.size == before.size

  spec own = record_of(threads, event.thread)
  spec state = threads[own].state()
  spec plans = plans_of(before)

  require changed.state() == rules.state_after(state, plans, event)
  require threads[spare_record(threads)].room_for_calls() == 0
  require every entry in state.entries { entry.time <= event.time }
  require all_have_current_drafts(before, threads)
  require every position, probe in before {
    probe.listing().has_no_negative_time()
      and probes[position].listing()
        == rules.listing_after(probe.listing(), position, state, plans, event)
  }

  claim every position in 0..probes.size {
    has_current_drafts(
      probes[position].listing(),
      plans[position].request,
      threads.with_item_at(own, changed),
    )
  } by {
    one_draft_changes(before[position].listing(), position, threads, changed, plans, event)
  }

  claim every position in 0..probes.size { probes[position].listing().has_no_negative_time() } by {
    prove has_current_drafts(before[position].listing(), plans[position].request, threads)
    rules.listed_times_are_not_negative(before[position].listing(), position, state, plans, event)
  }
}

proof fn one_draft_changes(
  listing: Listing,
  position: Int,
  threads: [Thread],
  changed: Thread,
  plans: [Plan],
  event: Event,
) {
  require 0 <= position < plans.size, threads.size > 0

  spec own = record_of(threads, event.thread)
  spec state = threads[own].state()
  spec request = plans[position].request

  require threads[spare_record(threads)].room_for_calls() == 0
  require changed.state() == rules.state_after(state, plans, event)
  require has_current_drafts(listing, request, threads)

  claim has_current_drafts(
    rules.listing_after(listing, position, state, plans, event),
    request,
    threads.with_item_at(own, changed),
  )

  rules.drafts_stay_current(listing, position, state, plans, event)
}

// Losing track

spec fn are_forgotten_up_to(
  done: Int,
  threads: [Thread],
  before: [Thread],
  requests: [Size?],
) -> Bool {
  threads.size == before.size
    and 0 <= done <= threads.size
    and (every number in 0..done {
      threads[number].state() == before[number].state().forgotten()
        and threads[number].last_time == 0
    })
    and (every number in done..threads.size { identical(threads[number], before[number]) })
    and every thread in threads { thread.waits_for(requests) }
}

// Each probe has reported the events that these threads were holding for it.
spec fn have_abandoned_all_of(threads: [Thread], probes: [Attached], before: [Attached]) -> Bool {
  probes.size == before.size and every position, probe in before {
    probes[position].books() == probe.books().abandoned(held_by(threads, position))
  }
}
