// The tracer's record, what's always true of it, and the calls that read its results. Those that
// attach probes and observe events are in tracer/.

import ../events { Event, Layout }
import ./allowance { Allowance }
import ./attached {
  Attached, are_same_probes, have_same_lists, is_table_of, nothing_else_differs, plans_of,
  requests_of,
}
import ./bytecode { Slots, max_steps }
import ./dispatch
import ./heap { block_bytes, text_bytes }
import ./holding
import ./plan { Plan, plan_for }
import ./probe { Probe }
import ./refusal { Refusal }
import ./sites { Site, make_sites, site_bytes }
import ./snapshot { Snapshot, Table }
import ./spec/history {
  Seen, are_in_order, last_time_on, open_entry, outside, remembered_after, seen_of,
}
import ./spec/listing { Listing }
import ./spec/meaning { Entry }
import ./spec/rules
import ./spec/state { State, is_open }
import ./threads {
  Limits, Thread, are_new_threads, find_record, make_threads, new_probe_holds_nothing, record_of,
  spare_record,
}
import ./variables { Variable, Variables, are_consistent }

part tracer/attaching, tracer/observing
part spec/tracer, spec/theorems, proofs/tracer

// Covers the tracer's own record, most of which is its slots.
const overhead_bytes = 4096

// Holds the probes for one machine, and what they've gathered.
pub type Tracer {
  layout: Layout,
  limits: Limits,
  pub readonly allowance: Allowance,
  probes: List<Attached>,
  sites: List<Site>,
  threads: List<Thread>,  // By number, and then a spare for those beyond the limit.
  slots: Slots,
  next_sequence: Int? = none,
  missed_events: Int = 0,
  base_bytes: ProofOnly<Size>,  // What was charged before any probe was attached.

  // The events since the last gap or putting back.
  history: ProofOnly<List<Seen>> = proof_only([]),
}
  // Each attached probe is charged for once, and no other is.
  claim @allowance.used == @base_bytes + @probes.sum(probe => probe.charge)

  // Each function's site has just the probes that are attached there.
  claim @sites.size == @layout.functions.size
  claim every function, site in @sites { site.is_for(function, plans_of(@probes)) }

  // The probes mean the same variable just when they use the same name.
  claim are_consistent(variables_of(plans_of(@probes)))

  // No thread has a value for a variable that no attached probe sets.
  claim all_have_setters(@threads, plans_of(@probes))

  // A ledger's held events are those that the threads have, and each waits for an open call of its
  // probe's request.
  claim every position, probe in @probes { probe.ledger.held == held_by(@threads, position) }
  claim every thread in @threads { thread.waits_for(requests_of(@probes)) }

  // The threads beyond the limit share the spare record, so it can't remember any call.
  claim @threads.size == @limits.threads + 1
    and @threads[spare_record(@threads)].room_for_calls() == 0

  // Each call that's remembered is still open, and has its own entry.
  claim every number, thread in @threads {
    every entry in thread.entries() {
      entry.function < @sites.size and open_entry(@history, number, entry.depth) == entry
    }
  }

  // Only calls that an attached probe needs take room.
  claim all_calls_are_needed(@threads, plans_of(@probes))

  // Each thread within the limit has the time of its last event, and no call began after that.
  claim every number in 0..@limits.threads {
    @threads[number].last_time == last_time_on(@history, number)
  }
  claim every number, thread in @threads {
    every entry in thread.entries() { entry.time <= last_time_on(@history, number) }
  }

  // What a list is writing down for a thread is about the request that the thread is in.
  claim all_have_current_drafts(@probes, @threads)

  // No request has qualified for a list with a negative time.
  claim every probe in @probes { probe.listing().has_no_negative_time() }

// The allowance is in bytes. It fails if that's too little for a tracer with no probes.
pub fn Tracer.new(layout: Layout, allowance: Size, limits: Limits = Limits {}) -> Tracer
    fails Refusal {
  claim if succeeds {
    result.allowance.total == allowance
      and result.layout == layout
      and result.probes.is_empty()
      and result.missed_events == 0
      and result.next_sequence is none
      and are_new_threads(result.threads, limits)
  }

  var budget = Allowance(allowance)
  name_bytes = layout.functions.sum(name => text_bytes(name))
  layout_bytes = name_bytes + block_bytes(site_bytes * layout.functions.size)
  budget.reserve(overhead_bytes + layout_bytes + limits.bytes_needed())
  Tracer {
    layout,
    limits,
    base_bytes: proof_only(budget.used),
    allowance: budget,
    probes: [],
    sites: make_sites(layout.functions.size, []),
    threads: make_threads(limits),
    slots: [0; max_steps],
  }
}

// The totals since each probe was attached or last restarted. They go on running.
pub fn Tracer.snapshot(self) -> Snapshot {
  claim result.tables.size == @probes.size and result.missed_events == @missed_events
  claim every position, probe in @probes {
    is_table_of(result.tables[position], probe.plan, probe.books())
      and probe.has_listed(result.tables[position], @layout)
      and result.tables[position].missed_events == @missed_by(probe)
  }

  Snapshot {
    tables: @probes.map(probe => probe.table(@layout, @missed_events)),
    missed_events: @missed_events,
  }
}

// Returns a probe's table as a snapshot would, and starts its rows, ledger, missed events and list
// again. Events that it's holding stay held, so the new ledger begins with those.
pub fn Tracer.restart(edit self, name: Str) -> ignorable Table fails Refusal {
  spec found = (old self).position_of(name)

  claim if found is none { fails :unknown_probe(_) and identical(self, old self) } else { succeeds }

  // It changes no variable, open call, held event or charge, and no other probe.
  claim identical(self, Tracer { ..old self, probes: @probes })
  claim @probes.size == old @probes.size and every position, probe in old @probes {
    found == position or identical(@probes[position], probe)
  }

  claim if found is some(at) and succeeds {
    before = (old @probes)[at]
    is_table_of(result, before.plan, before.books())
      and before.has_listed(result, @layout)
      and result.missed_events == (old self).missed_by(before)
  }

  // Nothing that was counted is left, and no held event is forgotten.
  claim if found is some(at) {
    (before, after) = ((old @probes)[at], @probes[at])
    identical(after.plan, before.plan)
      and after.charge == before.charge
      and after.books().have_only_held(held_by(@threads, at))
      and after.listing() == before.listing().restarted()
      and @missed_by(after) == 0
  }

  position = @position_of(name) else fail :unknown_probe(name)
  so_far = @probes[position].table(@layout, @missed_events)
  @probes[position].restart(@missed_events)
  proof drafts_outlast_restarting(old @probes, @probes, @threads)
  so_far
}

fn Tracer.position_of(self, name: Str) -> Size? {
  @probes.find_where(probe => probe.plan.name == name)
}
