import ../events { Event, Layout }
import ./allowance { Allowance }
import ./attached { Attached, plan_for, text_bytes }
import ./bytecode { Slots, max_steps }
import ./probe { Edge, Probe }
import ./refusal { Refusal }
import ./sites { Sites }
import ./snapshot { Snapshot, Table }

// Covers the tracer's own record, most of which is its slots.
const overhead_bytes = 4096

// Holds the probes for one machine, and what they've gathered.
pub type Tracer {
  layout: Layout,
  pub readonly allowance: Allowance,
  probes: List<Attached>,
  sites: Sites,
  slots: Slots,
}

// The allowance is in bytes. It fails if that's too little for a tracer with no probes.
pub fn Tracer.new(layout: Layout, allowance: Size) -> Tracer fails Refusal {
  var budget = Allowance(allowance)
  name_bytes = layout.functions.sum(name => text_bytes(name))
  budget.reserve(overhead_bytes + name_bytes + sites.bytes_needed(layout.functions.size))
  Tracer {
    layout,
    allowance: budget,
    probes: [],
    sites: Sites(layout.functions.size, []),
    slots: [0; max_steps],
  }
}

// Compiles a probe and sets aside all the memory that it will ever need. Probes at the same place
// fire in the order that they were attached.
pub fn Tracer.attach(edit self, name: Str, probe: Probe) fails Refusal {
  if @position_of(name) is not none { fail :repeated_probe(name) }
  plan = plan_for(name, probe, @layout)
  @allowance.reserve(plan.bytes_needed(@layout))
  @probes.push(Attached(plan))
  @rewire()
}

// Removes a probe, gives its memory back, and returns its final results.
pub fn Tracer.detach(edit self, name: Str) -> ignorable Table fails Refusal {
  position = @position_of(name) else fail :unknown_probe(name)
  probe = @probes.remove(position)
  @allowance.release(probe.plan.bytes_needed(@layout))
  @rewire()
  probe.table()
}

fn Tracer.position_of(self, name: Str) -> Size? {
  @probes.find_where(probe => probe.plan.name == name)
}

fn Tracer.rewire(edit self) {
  @probes.shrink_to_fit()
  @sites = Sites(@layout.functions.size, @probes)
}

// Fires the probes that are attached where this event happened.
pub fn Tracer.observe(edit self, event: Event) {
  require event.core < @layout.cores, event.function < @layout.functions.size
  claim never allocates
  claim never frees

  match event.kind {
    :entered => @fire(:on_entry, event)
    :returned(_) => @fire(:on_return, event)
    :thread_ended => {}
  }
}

inline fn Tracer.fire(edit self, edge: Edge, event: Event) {
  for position in @sites.probes_at(event.function, edge) {
    @probes[position].fire(event, edit @slots)
  }
}

// The totals since each probe was attached. They go on running.
pub fn Tracer.snapshot(self) -> Snapshot {
  Snapshot { tables: @probes.map(probe => probe.table()) }
}
