// Checks a probe's description, and compiles it.

import ../events { Event, Layout }
import ./bytecode { Code, Outcome, Slots }
import ./compiler { program_for, program_is_right }
import ./heap { block_bytes, text_bytes }
import ./probe { Action, Edge, Hold, ListSize, Probe }
import ./refusal { Refusal }
import ./slowest
import ./spec/meaning { Answer, Scene, answer_of, number_of, uses_entry }
import ./threads { Thread }
import ./totals { Shape }
import ./variables { Variable, Variables, are_consistent }

// Covers a probe's own record.
const overhead_bytes = 1024
const step_bytes = 16
const place_bytes = 32  // A place in a site's list may be all that the list has.

internal data Column { title: Text, is_function: Bool }

// All that can be known of a probe before its memory is set aside.
internal type Plan {
  internal readonly name: Text,
  internal readonly probe: ProofOnly<Probe>,  // The description that it was made from.
  internal readonly edge: Edge,
  internal readonly function: Size?,
  internal readonly variables: List<Variable>,
  internal readonly sets: Size?,     // The variable that gets the program's result.
  internal readonly request: Size?,  // The function whose return the events are held for.
  internal readonly list_size: ListSize?,
  internal readonly columns: List<Column>,
  internal readonly shape: Shape,
  code: Code,
  keep_code: Code,  // This runs on the request's return, and passes if they're to be kept.
}
  claim @edge == @probe.edge
  claim @code == program_for(@probe.filters, @probe.results(), @edge, @variables)
  claim @keep_code == program_for(@probe.conditions(), [], :on_return, @variables)
  claim @shape.result_count() + Int(@sets is not none) == @probe.results().size
  claim @sets is none or (@request is none and @shape.result_count() == 0)
  claim @list_size is none or @request is not none

// What the probe's own filters, keys and value make of an event.
internal spec fn Plan.answer(self, event: Event, scene: Scene) -> Answer {
  opaque

  answer_of(@probe.filters, @probe.results(), event, scene, @variables)
}

// What all of its conditions for keeping make of a request's return.
internal spec fn Plan.verdict(self, event: Event, scene: Scene) -> Outcome {
  opaque

  answer_of(@probe.conditions(), [], event, scene, @variables).outcome()
}

internal spec fn Plan.covers(self, function: Int) -> Bool { (@function else function) == function }

internal spec fn Plan.is_at(self, edge: Edge, function: Int) -> Bool {
  @edge == edge and @covers(function)
}

internal spec fn Plan.has_request(self, function: Int) -> Bool {
  @request is some(request) and request == function
}

// Whether it needs the calls of this function to be remembered.
internal spec fn Plan.needs(self, function: Int) -> Bool {
  @has_request(function) or (@covers(function) and @reads_entry())
}

// Whether it lists the slowest calls of this function.
internal spec fn Plan.lists(self, function: Int) -> Bool {
  @list_size is not none and @has_request(function)
}

spec fn Plan.reads_entry(self) -> Bool {
  opaque

  (@probe.filters + @probe.results()).any(value => uses_entry(value, @edge))
}

// It's attached where the description says, and has the table or the variable that was asked for.
internal spec fn Plan.is_for(self, probe: Probe, layout: Layout) -> Bool {
  @probe == probe
    and names_function(@function, probe.function, layout)
    and names_function(@request, probe.holds.first()?.request, layout)
    and @list_size == probe.lists.first()
    and @shape.cores == layout.cores
    and @shape.key_width == probe.keys.size
    and (probe.keys.is_empty() or @shape.max_groups == probe.max_groups)
    and match probe.actions.first() {
      none => @shape.scale is none and @sets is none
      some(:histogram(_, scale)) => @shape.scale == scale and @sets is none
      some(:set(target, _)) => @sets == number_of(target, @variables)
    }
}

spec fn names_function(number: Size?, name: Text?, layout: Layout) -> Bool {
  if name is some(wanted) {
    number is some(found)
      and found < layout.functions.size
      and every function, each in layout.functions { (each == wanted) == (function == found) }
  } else {
    number is none
  }
}

internal fn plan_for(name: Str, probe: Probe, layout: Layout, take variables: Variables) -> Plan
    fails Refusal {
  claim if succeeds { result.name == name and result.is_for(probe, layout) }
  claim never fails :over_allowance(_, _)
  claim if succeeds { are_consistent(variables.in_use + result.variables) }

  // No list, histogram or variable is left out of the plan, and no condition is tried on the wrong
  // call.
  claim if probe.lists.size > 1 or (probe.lists.size > 0 and probe.holds.is_empty()) { fails }
  claim if succeeds {
    every wanted in probe.actions {
      match wanted {
        :histogram(_, scale) => result.shape.scale == scale and result.sets is none
        :set(_, _) => result.sets is not none
      }
    }
  }

  claim if succeeds {
    every hold in probe.holds {
      result.request is some(judged) and layout.functions[judged] == hold.request
    }
  }

  if probe.actions.size > 1 { fail :too_many_actions }
  action: read Action? = probe.actions.first()

  var results = probe.keys.map(key => key.value)
  if action is some(:histogram(value, _) | :set(_, value)) { results.push(value) }
  if action is some(:set(_, _)) and (probe.keys.size > 0 or probe.holds.size > 0) {
    fail :setter_has_no_table
  }

  if probe.lists.size > 1 { fail :too_many_lists }
  if probe.lists.size > 0 and probe.holds.is_empty() { fail :list_needs_condition }

  request = shared_request(probe.holds)
  sets = if action is some(:set(target, _)) { some(variables.number_for(target)) } else { none }
  code = compiler.compile(probe.edge, probe.filters, results, edit variables)
  keep_filters = probe.holds.map(hold => hold.keep_if)
  keep_code = compiler.compile(:on_return, keep_filters, [], edit variables)

  Plan {
    name,
    probe: proof_only(probe),
    edge: probe.edge,
    function: if probe.function is some(wanted) { function_number(wanted, layout) } else { none },
    code,
    variables: variables.into_used(),
    sets,
    request: if request is some(wanted) { function_number(wanted, layout) } else { none },
    keep_code,
    list_size: probe.lists.first(),
    columns: probe.keys.map(key => Column {
      title: key.title,
      is_function: key.value is :fact(:function),
    }),
    shape: Shape {
      cores: layout.cores,
      key_width: probe.keys.size,
      max_groups: if probe.keys.is_empty() { 1 } else { probe.max_groups },
      scale: if action is some(:histogram(_, scale)) { scale } else { none },
    },
  }
}

// An event is judged once, at one return, so all of its conditions must be about that request.
fn shared_request(holds: [Hold]) -> Text? fails Refusal {
  first = try holds.first()
  if holds.first_where(hold => hold.request != first.request) is some(other) {
    fail :different_requests(first.request, other.request)
  }

  first.request
}

fn function_number(name: Str, layout: Layout) -> Size fails Refusal {
  if layout.functions.count(each => each == name) > 1 { fail :ambiguous_function(name) }
  layout.functions.find_where(each => each == name) else fail :unknown_function(name)
}

// If the event passes, the results are left in the first slots.
internal inline fn Plan.run(self, event: Event, thread: Thread, edit slots: Slots) -> Outcome {
  spec scene = thread.state().scene(event)
  spec meant = @answer(event, scene)

  proved require (@edge is :on_entry) == (event.kind is :entered)
  claim result == meant.outcome()
  claim if meant is :passed(results) {
    results.size == @probe.results().size and results.is_prefix_of(slots)
  }

  proof program_is_right(@probe.filters, @probe.results(), slots, @edge, event, scene, @variables)
  bytecode.run(@code, event, thread, edit slots)
}

internal inline fn Plan.judge(self, event: Event, thread: Thread, edit slots: Slots) -> Outcome {
  spec scene = thread.state().scene(event)

  proved require event.kind is :returned(_)
  claim result == @verdict(event, scene)

  proof program_is_right(@probe.conditions(), [], slots, :on_return, event, scene, @variables)
  bytecode.run(@keep_code, event, thread, edit slots)
}

internal fn Plan.needs_entry(self) -> Bool {
  claim result == @reads_entry()

  bytecode.needs_entry(@code)
}

// `threads` is how many the tracer remembers.
internal fn Plan.bytes_needed(self, layout: Layout, threads: Size) -> i128 {
  code_bytes = block_bytes(step_bytes * @code.size) + block_bytes(step_bytes * @keep_code.size)
  places = if @function is none { layout.functions.size } else { 1 }
  site_bytes = place_bytes * (places + Int(@request is not none))
  name_bytes = text_bytes(@name)
    + @columns.sum(column => text_bytes(column.title))
    + @variables.sum(variable => text_bytes(variable.name))
  list_bytes = @list_size.map(size => slowest.bytes_needed(size, @shape.result_count(), threads))
  @shape.bytes_needed()
    + overhead_bytes
    + code_bytes
    + site_bytes
    + name_bytes
    + (list_bytes else 0)
}

internal fn Plan.labels(self, key: [Int], layout: Layout) -> List<Text> {
  List.filled_by(key.size, at => {
    if @columns[at].is_function { layout.functions[key[at]] } else { "{key[at]}" }
  })
}
