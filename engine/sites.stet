// Which probes fire at each function's entry and return.

import ./attached { Attached }
import ./probe { Edge }

// The probes of site n are `probes[starts[n]..starts[n + 1]]`, as positions in the tracer's list.
internal type Sites {
  starts: List<Size>,
  probes: List<Size>,
  internal readonly is_followed: List<Bool>,
}

internal fn Sites.new(function_count: Size, probes: [Attached]) -> Sites {
  is_followed =
    List.filled_by(function_count, function => probes.any(probe => probe.plan.follows(function)))
  var sites = Sites { starts: [0], probes: [], is_followed }
  for function in 0..function_count {
    for edge in Edge.all {
      for position, probe in probes {
        if probe.plan.fires_on(function, edge) { sites.probes.push(position) }
      }

      sites.starts.push(sites.probes.size)
    }
  }

  sites.starts.shrink_to_fit()
  sites.probes.shrink_to_fit()
  sites
}

// This leaves out `probes`, since each probe pays for its own places there.
internal fn bytes_needed(function_count: Size) -> Int {
  8 * (2 * function_count + 1) + function_count
}

internal inline fn Sites.probes_at(self, function: Size, edge: Edge) -> [Size] {
  site = 2 * function + Int(edge)
  @probes[@starts[site]..@starts[site + 1]]
}
