// Which probes have work to do at each function.

import ./attached { Attached, plans_of }
import ./plan { Plan }
import ./probe { Edge }
import ./spec/rules

// The lists have positions in the tracer's list of probes.
internal data Site {
  on_entry: List<Size> = [],
  on_return: List<Size> = [],
  judges: List<Size> = [],  // The probes for which a call of this function is a request.
  is_needed: Bool = false,  // Whether any probe needs its calls to be remembered.
  has_lists: Bool = false,  // Whether any of the judges lists its slowest requests.
}

internal spec fn Site.is_for(self, function: Int, plans: [Plan]) -> Bool {
  are_all_with(@on_entry, :fires(:on_entry), function, plans)
    and are_all_with(@on_return, :fires(:on_return), function, plans)
    and are_all_with(@judges, :judges, function, plans)
    and @has_lists == plans.any(plan => plan.lists(function))
    and @is_needed == rules.is_needed(function, plans)
}

// Which of a site's lists a probe may be in.
internal spec type Role = fires(Edge) | judges

spec fn has_role(plan: Plan, role: Role, function: Int) -> Bool {
  match role {
    :fires(edge) => plan.is_at(edge, function)
    :judges => plan.has_request(function)
  }
}

// These are the positions of the probes that have this role here, each once and in order.
internal spec fn are_all_with(positions: [Size], role: Role, function: Int, plans: [Plan]) -> Bool {
  (every later in 0..positions.size {
    every at in 0..later { positions[at] < positions[later] }
  })
    and (every position in positions {
      position < plans.size and has_role(plans[position], role, function)
    })
    and every position, plan in plans {
      if has_role(plan, role, function) { positions.any(each => each == position) }
    }
}

// This leaves out the lists' items, since each probe pays for its own places in them.
internal const site_bytes = 80

// Returns a site for each function.
internal fn make_sites(function_count: Size, probes: [Attached]) -> List<Site> {
  spec plans = plans_of(probes)

  claim result.size == function_count
  claim every function, site in result { site.is_for(function, plans) }

  var sites = List.filled(function_count, Site {})
  for position, probe in probes {
    invariant every function, site in sites { site.is_for(function, plans[..position]) }

    spec before = sites
    add_probe(edit sites, position, probe.plan)
    prove every function in 0..function_count {
      sites[function].is_for(function, plans[..=position])
    } by {
      one_more_plan(before[function], sites[function], function, plans[..position], probe.plan)
    }
  }

  for edit site in sites {
    site.on_entry.shrink_to_fit()
    site.on_return.shrink_to_fit()
    site.judges.shrink_to_fit()
  }

  sites
}

fn add_probe(edit sites: List<Site>, position: Size, plan: Plan) {
  claim sites.size == old sites.size
  claim every function, site in sites {
    site.has_added((old sites)[function], function, position, plan)
  }

  needs_entry = plan.needs_entry()
  (first, end) = if plan.function is some(only) { (only, only + 1) } else { (0, sites.size) }
  for edit site in sites[first..end] {
    edit places = if plan.edge is :on_entry { site.on_entry } else { site.on_return }
    places.push(position)
    if needs_entry { site.is_needed = true }
  }

  if plan.request is some(request) {
    sites[request].judges.push(position)
    sites[request].is_needed = true
    if plan.list_size is not none { sites[request].has_lists = true }
  }
}

spec fn Site.has_added(self, before: Site, function: Int, position: Size, plan: Plan) -> Bool {
  @on_entry == before.on_entry + (if plan.is_at(:on_entry, function) { [position] } else { [] })
    and @on_return
      == before.on_return + (if plan.is_at(:on_return, function) { [position] } else { [] })
    and @judges == before.judges + (if plan.has_request(function) { [position] } else { [] })
    and @has_lists == (before.has_lists or plan.lists(function))
    and @is_needed == (before.is_needed or plan.needs(function))
}

proof fn one_more_plan(before: Site, after: Site, function: Int, plans: [Plan], plan: Plan) {
  require plans.size <= Size.max_items(),
    before.is_for(function, plans),
    after.has_added(before, function, Size(plans.size), plan)
  claim after.is_for(function, plans + [plan])
}
