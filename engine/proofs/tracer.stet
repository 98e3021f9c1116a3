// How the tracer's claims about its threads follow each change.

part of tracer

proof fn one_thread_changes(threads: [Thread], number: Int, changed: Thread, position: Int) {
  require 0 <= number < threads.size
  claim held_by(threads.with_item_at(number, changed), position)
    == held_by(threads, position)
      - threads[number].state().held_by(position).size
      + changed.state().held_by(position).size
}

proof fn room_for_a_probe(threads: [Thread], before: [Thread], requests: [Size?], request: Size?) {
  require are_same_but_variables(threads, before, requests)
  claim every thread in threads { thread.waits_for(requests + [request]) }
  claim every position in 0..requests.size {
    held_by(threads, position) == held_by(before, position)
  }

  claim held_by(threads, requests.size) == 0

  if threads.size > 0 {
    new_probe_holds_nothing(threads[0], requests, request)
    room_for_a_probe(threads[1..], before[1..], requests, request)
  }
}

proof fn setters_stay(threads: [Thread], plans: [Plan], added: Plan) {
  require all_have_setters(threads, plans)
  claim all_have_setters(threads, plans + [added])
}

proof fn others_move_down(threads: [Thread], before: [Thread], removed: Size, position: Int) {
  require threads.size == before.size, position >= 0
  require every number, thread in threads {
    thread.state().held == before[number].state().without_probe(removed).held
  }

  claim held_by(threads, position)
    == held_by(before, if position < removed { position } else { position + 1 })

  if threads.size > 0 {
    moves_down(before[0].state(), removed, position)
    others_move_down(threads[1..], before[1..], removed, position)
  }
}

proof fn moves_down(state: State, removed: Size, position: Int) {
  require position >= 0
  decreases state.held.size
  claim state.without_probe(removed).held_by(position).size
    == state.held_by(if position < removed { position } else { position + 1 }).size

  if state.held.last() is some(last) {
    rest = state.held[..state.held.size - 1]
    moves_down(State { ..state, held: rest }, removed, position)
  }
}

proof fn one_draft_changes(
  listing: Listing,
  position: Int,
  threads: [Thread],
  changed: Thread,
  plans: [Plan],
  event: Event,
) {
  require 0 <= position < plans.size, threads.size > 0

  spec own = record_of(threads, event.thread)
  spec state = threads[own].state()
  spec request = plans[position].request

  require threads[spare_record(threads)].room_for_calls() == 0
  require changed.state() == rules.state_after(state, plans, event)
  require has_current_drafts(listing, request, threads)

  claim has_current_drafts(
    rules.listing_after(listing, position, state, plans, event),
    request,
    threads.with_item_at(own, changed),
  )

  rules.drafts_stay_current(listing, position, state, plans, event)
}

proof fn drafts_outlast_detaching(
  probes: [Attached],
  removed: Size,
  before: [Thread],
  threads: [Thread],
) {
  require removed < probes.size, all_have_current_drafts(probes, before)
  require threads.size == before.size
  require every number, thread in threads {
    thread.entries()
      == rules.needed_calls(before[number].entries(), plans_of(probes.without(removed)))
  }

  claim all_have_current_drafts(probes.without(removed), threads)

  others = probes.without(removed)
  prove every probe in others {
    has_current_drafts(probe.listing(), probe.plan.request, threads)
  } by {
    prove every number, thread in threads {
      probe.listing().is_current(number, thread.entries(), probe.plan.request)
    } by {
      if probe.plan.request is some(request) {
        rules.needed_calls_stay(before[number].entries(), request, plans_of(others))
      }
    }
  }
}

proof fn drafts_outlast_attaching(
  others: [Attached],
  probes: [Attached],
  before: [Thread],
  threads: [Thread],
) {
  require probes.size == others.size + 1, identical(probes, others + [probes[others.size]])
  require probes[others.size].listing().drafts.all(draft => draft is none)
  require all_have_current_drafts(others, before), threads.size == before.size
  require every number, thread in threads { thread.entries() == before[number].entries() }
  claim all_have_current_drafts(probes, threads)

  prove every probe in others {
    has_current_drafts(probe.listing(), probe.plan.request, threads)
  }
}

proof fn drafts_outlast_restarting(before: [Attached], probes: [Attached], threads: [Thread]) {
  require all_have_current_drafts(before, threads), probes.size == before.size
  require every position, probe in probes {
    probe.listing().drafts == before[position].listing().drafts
      and probe.plan.request == before[position].plan.request
  }

  claim all_have_current_drafts(probes, threads)

  prove every position, probe in probes {
    has_current_drafts(probe.listing(), probe.plan.request, threads)
  } by {
    prove has_current_drafts(before[position].listing(), probe.plan.request, threads)
  }
}

// This spares `attach` a long search.
proof fn one_more_charge(probes: [Attached], added: Attached) {
  claim (probes + [added]).sum(probe => probe.charge)
    == probes.sum(probe => probe.charge) + added.charge
}
