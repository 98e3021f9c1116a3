import ../events { Event, Layout }
import ./allowance { Allowance }
import ./attached { Attached, are_same_probes, plans_of, requests_of }
import ./bytecode { Slots, max_steps }
import ./dispatch
import ./heap { block_bytes, text_bytes }
import ./history { Seen, open_entry, remembered_after, seen_of }
import ./holding
import ./plan { plan_for }
import ./probe { Probe }
import ./refusal { Refusal }
import ./sites { Site, make_sites, site_bytes }
import ./snapshot { Snapshot, Table }
import ./threads { Limits, Thread, make_threads, new_probe_holds_nothing }
import ./variables { Variables }

// Covers the tracer's own record, most of which is its slots.
const overhead_bytes = 4096

// Holds the probes for one machine, and what they've gathered.
pub type Tracer {
  layout: Layout,
  limits: Limits,
  pub readonly allowance: Allowance,
  probes: List<Attached>,
  sites: List<Site>,
  threads: List<Thread>,
  slots: Slots,
  next_sequence: Int? = none,
  missed_events: Int = 0,
  base_bytes: ProofOnly<Size>,  // What was charged before any probe was attached.
  history: ProofOnly<List<Seen>> = proof_only([]),  // The events since the last gap.
}
  // Each attached probe is charged for once, and no other is.
  claim @allowance.used == @base_bytes + @probes.sum(probe => probe.charge)

  // Each function's site has just the probes that are attached there.
  claim @sites.size == @layout.functions.size
  claim every function, site in @sites { site.is_for(function, plans_of(@probes)) }

  // Each held event waits for an open call of its probe's request.
  claim every thread in @threads { thread.waits_for(requests_of(@probes)) }

  // Each call that's remembered is still open, and has its own entry.
  claim @threads.size > 0 and @threads[@threads.size - 1].room_for_calls() == 0
  claim every number, thread in @threads {
    every entry in thread.entries() { open_entry(@history, number, entry.depth) == entry }
  }

// The allowance is in bytes. It fails if that's too little for a tracer with no probes.
pub fn Tracer.new(layout: Layout, allowance: Size, limits: Limits = Limits {}) -> Tracer
    fails Refusal {
  var budget = Allowance(allowance)
  name_bytes = layout.functions.sum(name => text_bytes(name))
  budget.reserve(overhead_bytes + name_bytes + block_bytes(site_bytes * layout.functions.size))
  budget.reserve(limits.bytes_needed())
  Tracer {
    layout,
    limits,
    base_bytes: proof_only(budget.used),
    allowance: budget,
    probes: [],
    sites: make_sites(layout.functions.size, []),
    threads: make_threads(limits),
    slots: [0; max_steps],
  }
}

// Compiles a probe and sets aside all the memory that it will ever need. Probes at the same place
// fire in the order that they were attached.
pub fn Tracer.attach(edit self, name: Str, probe: Probe) fails Refusal {
  claim if fails { identical(self, old self) }
  claim @allowance.total == old @allowance.total and @base_bytes == old @base_bytes
  claim if succeeds {
    @probes.last() is some(added)
      and identical(@probes, old @probes + [added])
      and added.plan.name == name
      and added.plan.is_for(probe, @layout)
      and added.ledger.matched == 0
      and @allowance.used == old @allowance.used + added.charge
  }

  claim if fails :over_allowance(needed, _) { @allowance.used + needed > @allowance.total }

  claim if probe.actions.size > 1 { fails }
  claim if probe.holds.any(hold => hold.request != probe.holds[0].request) { fails }

  if @position_of(name) is not none { fail :repeated_probe(name) }
  in_use = @probes.flat_map(other => other.plan.variables)
  plan = plan_for(name, probe, @layout, Variables(in_use, @limits.variables))
  charge = plan.bytes_needed(@layout)
  @allowance.reserve(charge)

  // A new variable may have the number of one whose probes were detached.
  for variable in plan.variables {
    if in_use.has(variable) { continue }
    for edit thread in @threads { thread.set_variable(variable.number, :unset) }
  }

  spec requests = requests_of(@probes)
  prove every thread in @threads { thread.waits_for(requests + [plan.request]) } by {
    new_probe_holds_nothing(thread, requests, plan.request)
  }

  @probes.push(Attached(plan, Int(charge)))
  prove requests_of(@probes) == requests + [@probes[requests.size].plan.request]
  rewire(edit @sites, edit @probes)
}

// Removes a probe, gives its memory back, and returns its final results. Events that it was
// still holding are reported as dropped.
pub fn Tracer.detach(edit self, name: Str) -> ignorable Table fails Refusal {
  spec found = (old self).position_of(name)

  claim fails == (found is none)
  claim if fails { identical(self, old self) }
  claim @allowance.total == old @allowance.total and @base_bytes == old @base_bytes
  claim if found is some(at) {
    @allowance.used == old @allowance.used - (old @probes)[at].charge
  }

  position = @position_of(name) else fail :unknown_probe(name)
  var probe = @probes.remove(position)
  prove requests_of(@probes) == requests_of(old @probes).without(position)
  for edit thread in @threads { thread.remove_probe(position) }
  for _ in 0..probe.ledger.held { probe.abandon() }
  @allowance.release(probe.charge)
  rewire(edit @sites, edit @probes)
  probe.table(@layout)
}

fn Tracer.position_of(self, name: Str) -> Size? {
  @probes.find_where(probe => probe.plan.name == name)
}

fn rewire(edit sites: List<Site>, edit probes: List<Attached>) {
  probes.shrink_to_fit()
  sites = make_sites(sites.size, probes)
}

spec fn Tracer.is_gap_before(self, event: Event) -> Bool {
  @next_sequence is some(expected) and event.sequence != expected
}

// Fires the probes that are attached where this event happened. Show the tracer each of the
// machine's events in turn. If some are skipped, it says so, and forgets what it knew of each
// thread.
pub fn Tracer.observe(edit self, event: Event) {
  require event.core < @layout.cores, event.function < @layout.functions.size
  claim never allocates
  claim never frees
  claim @history
    == (if (old self).is_gap_before(event) { [] } else { old @history }) + [seen_of(event)]

  // A call that a probe needs is remembered until it's over, whatever other threads do.
  claim @threads.size == old @threads.size
  claim every number, thread in @threads {
    earlier = if (old self).is_gap_before(event) { [] } else { (old @threads)[number].entries() }
    is_needed = plans_of(@probes).any(plan => plan.follows(event.function))
    thread.entries()
      == if number == event.thread {
        remembered_after(earlier, event, is_needed, (old @threads)[number].room_for_calls())
      } else {
        earlier
      }
  }

  if @next_sequence is some(expected) and event.sequence != expected {
    @recover_from_gap(event.sequence - expected)
  }

  @next_sequence = event.sequence + 1

  thread = min(event.thread, @threads.size - 1)
  spec before = @probes
  dispatch.handle(event, @sites[event.function], edit @threads[thread], edit @probes, edit @slots)
  proof attached.nothing_else_differs(@probes, before)
  @history = proof_only(@history + [seen_of(event)])
}

// Any call may have ended in the gap, and another just like it begun, and any variable may have
// been due to change. A negative gap means that the machine was put back to an earlier state.
fn Tracer.recover_from_gap(edit self, gap: Int) {
  claim are_same_probes(@probes, old @probes)
  claim @history.is_empty() and @threads.size == old @threads.size
  claim every number, thread in @threads {
    thread.room_for_calls() == (old @threads)[number].room_for_calls()
  }

  if gap > 0 { @missed_events += gap }
  for done, edit thread in @threads {
    invariant every earlier in 0..done { @threads[earlier].entries().is_empty() }
    invariant @threads.size == old @threads.size and are_same_probes(@probes, old @probes)
    invariant every each in @threads { each.waits_for(requests_of(old @probes)) }
    invariant every number in 0..@threads.size {
      @threads[number].room_for_calls() == (old @threads)[number].room_for_calls()
    }

    proof attached.nothing_else_differs(@probes, old @probes)
    holding.unwind(edit thread, edit @probes, 0)
    thread.set_all_variables(:lost)
  }

  proof attached.nothing_else_differs(@probes, old @probes)
  @history = proof_only([])
}

// The totals since each probe was attached. They go on running.
pub fn Tracer.snapshot(self) -> Snapshot {
  claim result.tables.size == @probes.size
  claim every position, probe in @probes { probe.is_shown_by(result.tables[position]) }

  Snapshot { tables: @probes.map(probe => probe.table(@layout)), missed_events: @missed_events }
}
