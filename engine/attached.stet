// A probe that has been compiled, and what it has gathered.

import ../events { Event, Layout }
import ./bytecode { Code, Slots }
import ./compiler
import ./ledger { Fate, Ledger }
import ./probe { Edge, Probe }
import ./refusal { Refusal }
import ./snapshot { Table }
import ./threads { Thread }
import ./totals { Shape, Totals }
import ./variables { Variable, Variables }

// Covers a probe's own record and the heap's bookkeeping for its lists.
const overhead_bytes = 1024
const step_bytes = 16
const place_bytes = 32          // A place in a site's list may be all that the list has.
const text_overhead_bytes = 64  // This covers the record that holds the text too.

// All that can be known of a probe before its memory is set aside.
internal data Plan {
  name: Text,
  edge: Edge,
  function: Size?,
  code: Code,
  variables: List<Variable>,
  sets: Size?,  // The variable that gets the program's result.
  titles: List<Text>,
  shape: Shape,
}

internal fn plan_for(name: Str, probe: Probe, layout: Layout, take variables: Variables) -> Plan
    fails Refusal {
  var results = probe.keys.map(key => key.value)
  if probe.action is :histogram(value, _) | :set(_, value) { results.push(value) }
  if probe.action is :set(_, _) and not probe.keys.is_empty() { fail :setter_has_no_table }

  sets = if probe.action is :set(target, _) { some(variables.number_for(target)) } else { none }
  code = compiler.compile(probe.edge, probe.filters, results, edit variables)

  Plan {
    name,
    edge: probe.edge,
    function: if probe.function is some(wanted) { function_number(wanted, layout) } else { none },
    code,
    variables: variables.into_used(),
    sets,
    titles: probe.keys.map(key => key.title),
    shape: Shape {
      cores: layout.cores,
      key_width: probe.keys.size,
      max_groups: if probe.keys.is_empty() { 1 } else { probe.max_groups },
      scale: if probe.action is :histogram(_, scale) { scale } else { none },
    },
  }
}

fn function_number(name: Str, layout: Layout) -> Size fails Refusal {
  layout.functions.find_where(each => each == name) else fail :unknown_function(name)
}

internal fn text_bytes(text: Str) -> Int { text.size + text_overhead_bytes }

internal fn Plan.bytes_needed(self, layout: Layout) -> i128 {
  site_bytes = place_bytes * if @function is none { layout.functions.size } else { 1 }
  name_bytes = text_bytes(@name)
    + @titles.sum(title => text_bytes(title))
    + @variables.sum(variable => text_bytes(variable.name))
  @shape.bytes_needed() + overhead_bytes + step_bytes * @code.size + site_bytes + name_bytes
}

internal type Attached { internal readonly plan: Plan, totals: Totals, ledger: Ledger }

internal fn Attached.new(take plan: Plan) -> Attached {
  Attached { totals: Totals(plan.shape), ledger: ledger.new(), plan }
}

internal fn Attached.fire(edit self, event: Event, edit thread: Thread, edit slots: Slots) {
  fate = match bytecode.run(@plan.code, event, thread, edit slots) {
    :rejected => return
    :dropped(reason) => {
      // The old value would put later events under the wrong key.
      if @plan.sets is some(variable) { thread.set_variable(variable, none) }
      Fate.dropped(reason)
    }
    :passed => @act(event, edit thread, slots)
  }

  @ledger.add(fate)
}

inline fn Attached.act(edit self, event: Event, edit thread: Thread, results: [Int]) -> Fate {
  variable = @plan.sets else return @tally(event.core, results)
  if thread.set_variable(variable, results[0]) { :counted } else { :dropped(:too_many_threads) }
}

fn Attached.tally(edit self, core: Size, results: [Int]) -> Fate {
  if @totals.add(core, results) { :counted } else { :dropped(:table_full) }
}

internal fn Attached.table(self) -> Table {
  Table { name: @plan.name, titles: @plan.titles, rows: @totals.rows(), ledger: @ledger }
}
