// Which probes have work to do at each function.

import ./attached { Attached }

// The lists have positions in the tracer's list of probes.
internal data Site {
  on_entry: List<Size> = [],
  on_return: List<Size> = [],
  judges: List<Size> = [],    // The probes for which a call of this function is a request.
  is_followed: Bool = false,  // Whether a call has to be remembered from its entry.
}

// This leaves out the lists' items, since each probe pays for its own places in them.
internal const site_bytes = 80

// Returns a site for each function.
internal fn make_sites(function_count: Size, probes: [Attached]) -> List<Site> {
  var sites = List.filled(function_count, Site {})
  for position, probe in probes {
    plan = probe.plan
    needs_entry = plan.needs_entry()
    (first, end) = if plan.function is some(only) { (only, only + 1) } else { (0, function_count) }
    for edit site in sites[first..end] {
      edit places = if plan.edge is :on_entry { site.on_entry } else { site.on_return }
      places.push(position)
      if needs_entry { site.is_followed = true }
    }

    if plan.request is some(request) {
      sites[request].judges.push(position)
      sites[request].is_followed = true
    }
  }

  for edit site in sites {
    site.on_entry.shrink_to_fit()
    site.on_return.shrink_to_fit()
    site.judges.shrink_to_fit()
  }

  sites
}
