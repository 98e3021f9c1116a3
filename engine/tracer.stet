import ../events { Event, Layout }
import ./allowance { Allowance }
import ./attached {
  Attached, are_same_probes, have_same_lists, is_table_of, nothing_else_differs, plans_of,
  requests_of,
}
import ./bytecode { Slots, max_steps }
import ./dispatch
import ./heap { block_bytes, text_bytes }
import ./holding
import ./plan { Plan, plan_for }
import ./probe { Probe }
import ./refusal { Refusal }
import ./sites { Site, make_sites, site_bytes }
import ./snapshot { Snapshot, Table }
import ./spec/history {
  Seen, are_in_order, last_time_on, open_entry, outside, remembered_after, seen_of,
}
import ./spec/listing { Listing }
import ./spec/rules
import ./spec/state { State, is_open }
import ./threads {
  Limits, Thread, are_new_threads, find_record, make_threads, new_probe_holds_nothing, record_of,
  spare_record,
}
import ./variables { Variable, Variables, are_consistent }

part spec/tracer, spec/theorems, proofs/tracer

// Covers the tracer's own record, most of which is its slots.
const overhead_bytes = 4096

// Holds the probes for one machine, and what they've gathered.
pub type Tracer {
  layout: Layout,
  limits: Limits,
  pub readonly allowance: Allowance,
  probes: List<Attached>,
  sites: List<Site>,
  threads: List<Thread>,  // By number, and then a spare for those beyond the limit.
  slots: Slots,
  next_sequence: Int? = none,
  missed_events: Int = 0,
  base_bytes: ProofOnly<Size>,  // What was charged before any probe was attached.

  // The events since the last gap or putting back.
  history: ProofOnly<List<Seen>> = proof_only([]),
}
  // Each attached probe is charged for once, and no other is.
  claim @allowance.used == @base_bytes + @probes.sum(probe => probe.charge)

  // Each function's site has just the probes that are attached there.
  claim @sites.size == @layout.functions.size
  claim every function, site in @sites { site.is_for(function, plans_of(@probes)) }

  // The probes mean the same variable just when they use the same name.
  claim are_consistent(variables_of(plans_of(@probes)))

  // No thread has a value for a variable that no attached probe sets.
  claim all_have_setters(@threads, plans_of(@probes))

  // A ledger's held events are those that the threads have, and each waits for an open call of its
  // probe's request.
  claim every position, probe in @probes { probe.ledger.held == held_by(@threads, position) }
  claim every thread in @threads { thread.waits_for(requests_of(@probes)) }

  // The threads beyond the limit share the spare record, so it can't remember any call.
  claim @threads.size == @limits.threads + 1
    and @threads[spare_record(@threads)].room_for_calls() == 0

  // Each call that's remembered is still open, and has its own entry.
  claim every number, thread in @threads {
    every entry in thread.entries() {
      entry.function < @sites.size and open_entry(@history, number, entry.depth) == entry
    }
  }

  // Only calls that an attached probe needs take room.
  claim all_calls_are_needed(@threads, plans_of(@probes))

  // Each thread within the limit has the time of its last event, and no call began after that.
  claim every number in 0..@limits.threads {
    @threads[number].last_time == last_time_on(@history, number)
  }
  claim every number, thread in @threads {
    every entry in thread.entries() { entry.time <= last_time_on(@history, number) }
  }

  // What a list is writing down for a thread is about the request that the thread is in.
  claim all_have_current_drafts(@probes, @threads)

  // No request has qualified for a list with a negative time.
  claim every probe in @probes { probe.listing().has_no_negative_time() }

// The allowance is in bytes. It fails if that's too little for a tracer with no probes.
pub fn Tracer.new(layout: Layout, allowance: Size, limits: Limits = Limits {}) -> Tracer
    fails Refusal {
  claim if succeeds {
    result.allowance.total == allowance
      and result.layout == layout
      and result.probes.is_empty()
      and result.missed_events == 0
      and result.next_sequence is none
      and are_new_threads(result.threads, limits)
  }

  var budget = Allowance(allowance)
  name_bytes = layout.functions.sum(name => text_bytes(name))
  layout_bytes = name_bytes + block_bytes(site_bytes * layout.functions.size)
  budget.reserve(overhead_bytes + layout_bytes + limits.bytes_needed())
  Tracer {
    layout,
    limits,
    base_bytes: proof_only(budget.used),
    allowance: budget,
    probes: [],
    sites: make_sites(layout.functions.size, []),
    threads: make_threads(limits),
    slots: [0; max_steps],
  }
}

// Compiles a probe and sets aside all the memory that it will ever need. Probes at the same place
// fire in the order that they were attached.
pub fn Tracer.attach(edit self, name: Str, probe: Probe) fails Refusal {
  claim if fails { identical(self, old self) }
  claim @allowance.total == old @allowance.total and @base_bytes == old @base_bytes
  claim if succeeds {
    @probes.last() is some(added)
      and identical(@probes, old @probes + [added])
      and added.plan.name == name
      and added.plan.is_for(probe, @layout)
      and added.books().are_blank()
      and added.listing().is_blank(if probe.lists.is_empty() { 0 } else { @limits.threads })
      and @missed_by(added) == 0
      and @allowance.used == old @allowance.used + added.charge
  }

  claim are_same_but_variables(@threads, old @threads, requests_of(@probes))
  claim @has_seen_the_same_as(old self)
  claim if fails :over_allowance(needed, _) { @allowance.used + needed > @allowance.total }

  claim if probe.actions.size > 1 { fails }
  claim if probe.lists.size > 1 or (probe.lists.size > 0 and probe.holds.is_empty()) { fails }
  claim if probe.holds.any(hold => hold.request != probe.holds[0].request) { fails }

  if @position_of(name) is not none { fail :repeated_probe(name) }
  in_use = @probes.flat_map(other => other.plan.variables)
  prove in_use == variables_of(plans_of(@probes))
  plan = plan_for(name, probe, @layout, Variables(in_use, @limits.variables))
  charge = plan.bytes_needed(@layout, @limits.threads)
  @allowance.reserve(charge)

  // A new variable may have the number of one whose probes were detached.
  for variable in plan.variables {
    invariant are_same_but_variables(@threads, old @threads, requests_of(@probes))
    invariant all_have_setters(@threads, plans_of(@probes))

    if in_use.has(variable) { continue }
    for edit thread in @threads {
      invariant are_same_but_variables(@threads, old @threads, requests_of(@probes))
      invariant all_have_setters(@threads, plans_of(@probes))

      thread.set_variable(variable.number, :unset)
    }
  }

  spec requests = requests_of(@probes)
  proof room_for_a_probe(@threads, old @threads, requests, plan.request)
  proof setters_stay(@threads, plans_of(@probes), plan)
  @probes.push(Attached(plan, Int(charge), @missed_events, @limits.threads))
  proof one_more_charge(old @probes, @probes[requests.size])
  proof drafts_outlast_attaching(old @probes, @probes, old @threads, @threads)
  prove requests_of(@probes) == requests + [@probes[requests.size].plan.request]
  rewire(edit @sites, edit @probes)
}

// Removes a probe, gives its memory back, and returns its final results. Events that it was
// still holding are reported as dropped. If it's the last probe that sets a variable, that becomes
// unset in every thread. Open calls that no other probe needs are forgotten.
pub fn Tracer.detach(edit self, name: Str) -> ignorable Table fails Refusal {
  spec found = (old self).position_of(name)

  claim fails == (found is none)
  claim if fails { identical(self, old self) }
  claim @allowance.total == old @allowance.total and @base_bytes == old @base_bytes
  claim if found is some(at) {
    @allowance.used == old @allowance.used - (old @probes)[at].charge
  }

  // The last table reports what was still held, and the other probes keep all that they had.
  claim if found is some(at) and succeeds {
    last = (old @probes)[at]
    stale = rules.stale_variable(last.plan, plans_of(@probes))
    is_table_of(result, last.plan, last.books().abandoned(last.ledger.held))
      and last.has_listed(result, @layout)
      and result.missed_events == (old self).missed_by(last)
      and identical(@probes, (old @probes).without(at))
      and @threads.size == old @threads.size
      and every number, thread in old @threads {
        @threads[number].state()
          == rules.state_after_detaching(thread.state(), at, stale, plans_of(@probes))
      }
  }

  claim @has_seen_the_same_as(old self)

  position = @position_of(name) else fail :unknown_probe(name)
  var probe = @probes.remove(position)
  rewire(edit @sites, edit @probes)
  prove every variable in variables_of(plans_of(@probes)) {
    variables_of(plans_of(old @probes)).has(variable)
  }

  prove requests_of(@probes) == requests_of(old @probes).without(position)
  stale = variable_set_only_by(probe.plan, @probes)
  for done, edit thread in @threads {
    invariant every number in 0..done {
      @threads[number].state() == rules.state_after_detaching(
        (old @threads)[number].state(),
        position,
        stale,
        plans_of(@probes),
      ) and @threads[number].waits_for(requests_of(@probes))
    }

    spec entries = thread.entries()
    prove every entry in entries {
      @sites[entry.function].is_needed == rules.is_needed(entry.function, plans_of(@probes))
    }

    thread.detach(position, stale, function => @sites[function].is_needed)
    prove thread.entries() == rules.needed_calls(entries, plans_of(@probes))
  }

  prove every other in 0..@probes.size {
    @probes[other].ledger.held == held_by(@threads, other)
  } by {
    others_move_down(@threads, old @threads, position, other)
  }

  proof drafts_outlast_detaching(old @probes, position, old @threads, @threads)
  prove all_have_setters(@threads, plans_of(@probes))
  probe.abandon_all()
  @allowance.release(probe.charge)
  probe.table(@layout, @missed_events)
}

// Returns a probe's table as a snapshot would, and starts its rows, ledger, missed events and list
// again. Events that it's holding stay held, so the new ledger begins with those.
pub fn Tracer.restart(edit self, name: Str) -> ignorable Table fails Refusal {
  spec found = (old self).position_of(name)

  claim if found is none { fails :unknown_probe(_) and identical(self, old self) } else { succeeds }

  // It changes no variable, open call, held event or charge, and no other probe.
  claim identical(self, Tracer { ..old self, probes: @probes })
  claim @probes.size == old @probes.size and every position, probe in old @probes {
    found == position or identical(@probes[position], probe)
  }

  claim if found is some(at) and succeeds {
    before = (old @probes)[at]
    is_table_of(result, before.plan, before.books())
      and before.has_listed(result, @layout)
      and result.missed_events == (old self).missed_by(before)
  }

  // Nothing that was counted is left, and no held event is forgotten.
  claim if found is some(at) {
    (before, after) = ((old @probes)[at], @probes[at])
    identical(after.plan, before.plan)
      and after.charge == before.charge
      and after.books().have_only_held(held_by(@threads, at))
      and after.listing() == before.listing().restarted()
      and @missed_by(after) == 0
  }

  position = @position_of(name) else fail :unknown_probe(name)
  so_far = @probes[position].table(@layout, @missed_events)
  @probes[position].restart(@missed_events)
  proof drafts_outlast_restarting(old @probes, @probes, @threads)
  so_far
}

fn variable_set_only_by(plan: Plan, others: [Attached]) -> Size? {
  claim result == rules.stale_variable(plan, plans_of(others))

  variable = try plan.sets
  if others.any(other => other.plan.sets == variable) { none } else { variable }
}

fn Tracer.position_of(self, name: Str) -> Size? {
  @probes.find_where(probe => probe.plan.name == name)
}

fn rewire(edit sites: List<Site>, edit probes: List<Attached>) {
  claim identical(probes, old probes) and sites.size == old sites.size
  claim every function, site in sites { site.is_for(function, plans_of(probes)) }

  probes.shrink_to_fit()
  sites = make_sites(sites.size, probes)
}

// Fires the probes that are attached where this event happened. Show the tracer each of the
// machine's events in turn. If some are skipped, it says so, and forgets what it knew of each
// thread. It also forgets that if the sequence or a thread's time runs backwards, since the machine
// must have been put back.
pub fn Tracer.observe(edit self, event: Event) {
  require event.core < @layout.cores, event.function < @layout.functions.size
  spec plans = plans_of(old @probes)
  spec state = (old self).state_at(event, event.thread)
  spec has_lost_track = (old self).loses_track_at(event)
  spec gap = (old self).gap_before(event)

  claim never allocates
  claim never frees
  claim terminates
  claim @next_sequence == event.sequence + 1
  claim @missed_events == old @missed_events + gap
  claim every position, probe in old @probes {
    @missed_by(@probes[position]) == (old self).missed_by(probe) + gap
  }

  claim are_same_probes(@probes, old @probes) and @allowance.used == old @allowance.used
  claim @history == (if has_lost_track { [] } else { old @history }) + [seen_of(event)]

  // The event's thread and every probe change just as rules.stet says, and no other thread does.
  claim @threads.size == old @threads.size
  claim every number, thread in @threads {
    thread.state()
      == if number == record_of(@threads, event.thread) {
        rules.state_after(state, plans, event)
      } else {
        (old self).state_at(event, number)
      }
  }

  claim every position, probe in old @probes {
    books = probe.books().abandoned(if has_lost_track { probe.ledger.held } else { 0 })
    @probes[position].books() == rules.books_after(books, position, state, plans, event)
  }

  claim every position, probe in old @probes {
    @probes[position].listing()
      == rules.listing_after(probe.listing(), position, state, plans, event)
  }

  // An event is matched once by each probe that's attached here and doesn't reject it.
  claim every position, probe in old @probes {
    scene = rules.state_at_turn(state, plans, position, event).scene(event)
    is_match =
      rules.fires_on(probe.plan, event) and probe.plan.answer(event, scene) is not :rejected
    @probes[position].ledger.matched == probe.ledger.matched + Int(is_match)
  }

  // A probe that holds its events only adds to its table at the return of its request's outermost
  // remembered call, and only if all of its conditions are true of that return.
  claim every position, probe in old @probes {
    scene = rules.state_at_turn(state, plans, plans.size, event).scene(event)
    if probe.plan.request is some(request)
        and @probes[position].totals.samples != probe.totals.samples {
      event.kind is :returned(_)
        and event.function == request
        and not is_open(outside(state.entries, event.depth), request)
        and probe.plan.verdict(event, scene) is :passed
    }
  }

  // A call that a probe needs is remembered until it's over.
  claim @threads[record_of(@threads, event.thread)].entries() == remembered_after(
    state.entries,
    event,
    rules.is_needed(event.function, plans),
    state.room_for_calls,
  )

  // This spares the last step a long search.
  prove are_in_order(state.entries)

  if @next_sequence is some(expected) and event.sequence != expected {
    // The sequence jumps forward after a gap, and back after a putting back, which misses nothing.
    if event.sequence > expected { @missed_events += event.sequence - expected }
    @forget_threads()
  } else if @time_runs_backwards(event) {
    @forget_threads()
  }

  proof nothing_else_differs(@probes, old @probes)
  proof rules.calls_are_remembered(state, plans, event)
  spec ready = @probes
  @next_sequence = event.sequence + 1
  @handle(event)

  prove every position in 0..plans.size {
    rules.is_fair_change(
      @probes[position].books(),
      ready[position].books(),
      position,
      state,
      plans,
      event,
    )
  } by {
    rules.changes_are_fair(ready[position].books(), position, state, plans, event)
  }
}

inline fn Tracer.handle(edit self, event: Event) {
  spec own = record_of(old @threads, event.thread)
  spec plans = plans_of(old @probes)
  spec state = (old @threads)[own].state()

  proved require event.thread >= @limits.threads
    or last_time_on(@history, event.thread) <= event.time
  claim are_same_probes(@probes, old @probes) and @history == old @history + [seen_of(event)]
  claim identical(@threads, (old @threads).with_item_at(own, @threads[own]))
  claim @threads[own].state() == rules.state_after(state, plans, event)
  claim every position, probe in old @probes {
    @probes[position].books() == rules.books_after(probe.books(), position, state, plans, event)
  }

  claim every position, probe in old @probes {
    @probes[position].listing()
      == rules.listing_after(probe.listing(), position, state, plans, event)
  }

  thread = find_record(@threads, event.thread)
  dispatch.handle(event, @sites[event.function], edit @threads[thread], edit @probes, edit @slots)
  @threads[thread].set_last_time(if event.kind is :thread_ended { 0 } else { event.time })
  @history = proof_only(@history + [seen_of(event)])

  proof nothing_else_differs(@probes, old @probes)
  proof rules.calls_are_remembered(state, plans, event)
  proof rules.only_setters_give_values(state, plans, plans.size, event)
  prove every position in 0..@probes.size {
    @probes[position].ledger.held == held_by(@threads, position)
  } by {
    rules.held_events_are_entered((old @probes)[position].books(), position, state, plans, event)
    one_thread_changes(old @threads, own, @threads[own], position)
  }

  prove every position in 0..@probes.size {
    has_current_drafts(@probes[position].listing(), plans[position].request, @threads)
  } by {
    one_draft_changes(
      (old @probes)[position].listing(),
      position,
      old @threads,
      @threads[own],
      plans,
      event,
    )
  }

  prove every position in 0..@probes.size {
    @probes[position].listing().has_no_negative_time()
  } by {
    before = (old @probes)[position].listing()
    prove has_current_drafts(before, plans[position].request, old @threads)
    rules.listed_times_are_not_negative(before, position, state, plans, event)
  }
}

// This shows a putting back even if the sequence runs on.
inline fn Tracer.time_runs_backwards(self, event: Event) -> Bool {
  event.thread < @limits.threads and event.time < @threads[event.thread].last_time
}

// After a gap or a putting back, any call may have ended, and another just like it begun, and any
// variable may have been due to change.
fn Tracer.forget_threads(edit self) {
  claim are_same_probes(@probes, old @probes) and @history.is_empty()
  claim have_same_lists(@probes, old @probes)
  claim @missed_events == old @missed_events
  claim @threads.size == old @threads.size
  claim every number, thread in old @threads {
    @threads[number].state() == thread.state().forgotten()
  }

  claim every position, probe in old @probes {
    @probes[position].books() == probe.books().abandoned(probe.ledger.held)
  }

  for done in 0..@threads.size {
    invariant @threads.size == old @threads.size and are_same_probes(@probes, old @probes)
    invariant have_same_lists(@probes, old @probes)
    invariant every number in 0..done {
      @threads[number].state() == (old @threads)[number].state().forgotten()
        and @threads[number].last_time == 0
    }

    invariant every number in done..@threads.size {
      identical(@threads[number], (old @threads)[number])
    }

    invariant every thread in @threads { thread.waits_for(requests_of(old @probes)) }
    invariant every position, probe in old @probes {
      @probes[position].books()
        == probe.books().abandoned(held_by((old @threads)[..done], position))
    }

    proof nothing_else_differs(@probes, old @probes)
    holding.unwind(edit @threads[done], edit @probes, 0)
    prove @threads[done].entries().is_empty()
    @threads[done].set_all_variables(:lost)
    @threads[done].set_last_time(0)
  }

  proof nothing_else_differs(@probes, old @probes)
  prove every position in 0..@probes.size { held_by(@threads, position) == 0 }
  @history = proof_only([])
}

// The totals since each probe was attached or last restarted. They go on running.
pub fn Tracer.snapshot(self) -> Snapshot {
  claim result.tables.size == @probes.size and result.missed_events == @missed_events
  claim every position, probe in @probes {
    is_table_of(result.tables[position], probe.plan, probe.books())
      and probe.has_listed(result.tables[position], @layout)
      and result.tables[position].missed_events == @missed_by(probe)
  }

  Snapshot {
    tables: @probes.map(probe => probe.table(@layout, @missed_events)),
    missed_events: @missed_events,
  }
}
