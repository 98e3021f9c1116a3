// Adds probes to a tracer, and takes them away.

part of tracer

// Compiles a probe and sets aside all the memory that it will ever need. Probes at the same place
// fire in the order that they were attached.
pub fn Tracer.attach(edit self, name: Str, probe: Probe) fails Refusal {
  claim if fails { identical(self, old self) }
  claim @allowance.total == old @allowance.total and @base_bytes == old @base_bytes
  claim if succeeds {
    @probes.last() is some(added)
      and identical(@probes, old @probes + [added])
      and added.plan.name == name
      and added.plan.is_for(probe, @layout)
      and added.books().are_blank()
      and added.listing().is_blank(if probe.lists.is_empty() { 0 } else { @limits.threads })
      and @missed_by(added) == 0
      and @allowance.used == old @allowance.used + added.charge
  }

  claim are_same_but_variables(@threads, old @threads, requests_of(@probes))
  claim @has_seen_the_same_as(old self)
  claim if fails :over_allowance(needed, _) { @allowance.used + needed > @allowance.total }

  claim if probe.actions.size > 1 { fails }
  claim if probe.lists.size > 1 or (probe.lists.size > 0 and probe.holds.is_empty()) { fails }
  claim if probe.holds.any(hold => hold.request != probe.holds[0].request) { fails }

  if @position_of(name) is not none { fail :repeated_probe(name) }
  in_use = @probes.flat_map(other => other.plan.variables)
  prove in_use == variables_of(plans_of(@probes))
  plan = plan_for(name, probe, @layout, Variables(in_use, @limits.variables))
  charge = plan.bytes_needed(@layout, @limits.threads)
  @allowance.reserve(charge)

  // A new variable may have the number of one whose probes were detached.
  for variable in plan.variables {
    invariant are_same_but_variables(@threads, old @threads, requests_of(@probes))
    invariant all_have_setters(@threads, plans_of(@probes))

    if in_use.has(variable) { continue }
    for edit thread in @threads {
      invariant are_same_but_variables(@threads, old @threads, requests_of(@probes))
      invariant all_have_setters(@threads, plans_of(@probes))

      thread.set_variable(variable.number, :unset)
    }
  }

  spec requests = requests_of(@probes)
  proof room_for_a_probe(@threads, old @threads, requests, plan.request)
  proof setters_stay(@threads, plans_of(@probes), plan)
  @probes.push(Attached(plan, Int(charge), @missed_events, @limits.threads))
  proof one_more_charge(old @probes, @probes[requests.size])
  proof drafts_outlast_attaching(old @probes, @probes, old @threads, @threads)
  prove requests_of(@probes) == requests + [@probes[requests.size].plan.request]
  rewire(edit @sites, edit @probes)
}

// Removes a probe, gives its memory back, and returns its final results. Events that it was
// still holding are reported as dropped. If it's the last probe that sets a variable, that becomes
// unset in every thread. Open calls that no other probe needs are forgotten.
pub fn Tracer.detach(edit self, name: Str) -> ignorable Table fails Refusal {
  spec found = (old self).position_of(name)

  claim fails == (found is none)
  claim if fails { identical(self, old self) }
  claim @allowance.total == old @allowance.total and @base_bytes == old @base_bytes
  claim if found is some(at) {
    @allowance.used == old @allowance.used - (old @probes)[at].charge
  }

  // The last table reports what was still held, and the other probes keep all that they had.
  claim if found is some(at) and succeeds {
    last = (old @probes)[at]
    stale = rules.stale_variable(last.plan, plans_of(@probes))
    is_table_of(result, last.plan, last.books().abandoned(last.ledger.held))
      and last.has_listed(result, @layout)
      and result.missed_events == (old self).missed_by(last)
      and identical(@probes, (old @probes).without(at))
      and @threads.size == old @threads.size
      and every number, thread in old @threads {
        @threads[number].state()
          == rules.state_after_detaching(thread.state(), at, stale, plans_of(@probes))
      }
  }

  claim @has_seen_the_same_as(old self)

  position = @position_of(name) else fail :unknown_probe(name)
  var probe = @probes.remove(position)
  rewire(edit @sites, edit @probes)
  proof one_probe_fewer(old @probes, position)

  stale = variable_set_only_by(probe.plan, @probes)
  for done, edit thread in @threads {
    invariant every number in 0..done {
      has_detached(@threads[number], (old @threads)[number], position, stale, @probes)
    }

    proof sites_show_needed_calls(@sites, plans_of(@probes), thread.entries())
    thread.detach(position, stale, function => @sites[function].is_needed)
  }

  proof ledgers_outlast_detaching(old @probes, position, old @threads, @threads)
  proof drafts_outlast_detaching(old @probes, position, old @threads, @threads)
  prove all_have_setters(@threads, plans_of(@probes))
  probe.abandon_all()
  @allowance.release(probe.charge)
  probe.table(@layout, @missed_events)
}

fn variable_set_only_by(plan: Plan, others: [Attached]) -> Size? {
  claim result == rules.stale_variable(plan, plans_of(others))

  variable = try plan.sets
  if others.any(other => other.plan.sets == variable) { none } else { variable }
}

fn rewire(edit sites: List<Site>, edit probes: List<Attached>) {
  claim identical(probes, old probes) and sites.size == old sites.size
  claim every function, site in sites { site.is_for(function, plans_of(probes)) }

  probes.shrink_to_fit()
  sites = make_sites(sites.size, probes)
}
