// Checks a probe's description, and compiles it.

import ../events { Layout }
import ./bytecode { Code }
import ./compiler
import ./heap { block_bytes, text_bytes }
import ./probe { Action, Edge, Hold, Probe }
import ./refusal { Refusal }
import ./totals { Shape }
import ./variables { Variable, Variables }

// Covers a probe's own record.
const overhead_bytes = 1024
const step_bytes = 16
const place_bytes = 32  // A place in a site's list may be all that the list has.

internal data Column { title: Text, is_function: Bool }

// All that can be known of a probe before its memory is set aside.
internal data Plan {
  name: Text,
  edge: Edge,
  function: Size?,
  code: Code,
  variables: List<Variable>,
  sets: Size?,      // The variable that gets the program's result.
  request: Size?,   // The function whose return the events are held for.
  keep_code: Code,  // This runs on that return, and passes if they're to be kept.
  columns: List<Column>,
  shape: Shape,
}

internal fn plan_for(name: Str, probe: Probe, layout: Layout, take variables: Variables) -> Plan
    fails Refusal {
  // No histogram or variable is left out of the plan, and no condition is tried on the wrong call.
  claim if succeeds {
    every wanted in probe.actions {
      match wanted {
        :histogram(_, scale) => result.shape.scale == scale and result.sets is none
        :set(_, _) => result.sets is not none
      }
    }
  }

  claim if succeeds {
    every hold in probe.holds {
      result.request is some(judged) and layout.functions[judged] == hold.request
    }
  }

  if probe.actions.size > 1 { fail :too_many_actions }
  action: read Action? = probe.actions.first()

  var results = probe.keys.map(key => key.value)
  if action is some(:histogram(value, _) | :set(_, value)) { results.push(value) }
  if action is some(:set(_, _)) and (probe.keys.size > 0 or probe.holds.size > 0) {
    fail :setter_has_no_table
  }

  request = request_of(probe.holds)
  sets = if action is some(:set(target, _)) { some(variables.number_for(target)) } else { none }
  code = compiler.compile(probe.edge, probe.filters, results, edit variables)
  keep_filters = probe.holds.map(hold => hold.keep_if)
  keep_code = compiler.compile(:on_return, keep_filters, [], edit variables)

  Plan {
    name,
    edge: probe.edge,
    function: if probe.function is some(wanted) { function_number(wanted, layout) } else { none },
    code,
    variables: variables.into_used(),
    sets,
    request: if request is some(wanted) { function_number(wanted, layout) } else { none },
    keep_code,
    columns: probe.keys.map(key => Column {
      title: key.title,
      is_function: key.value is :fact(:function),
    }),
    shape: Shape {
      cores: layout.cores,
      key_width: probe.keys.size,
      max_groups: if probe.keys.is_empty() { 1 } else { probe.max_groups },
      scale: if action is some(:histogram(_, scale)) { scale } else { none },
    },
  }
}

// An event is judged once, at one return, so all of its conditions must be about that request.
fn request_of(holds: [Hold]) -> Text? fails Refusal {
  first = try holds.first()
  if holds.first_where(hold => hold.request != first.request) is some(other) {
    fail :different_requests(first.request, other.request)
  }

  first.request
}

fn function_number(name: Str, layout: Layout) -> Size fails Refusal {
  layout.functions.find_where(each => each == name) else fail :unknown_function(name)
}

internal fn Plan.bytes_needed(self, layout: Layout) -> i128 {
  code_bytes = block_bytes(step_bytes * @code.size) + block_bytes(step_bytes * @keep_code.size)
  places = if @function is none { layout.functions.size } else { 1 }
  site_bytes = place_bytes * (places + Int(@request is not none))
  name_bytes = text_bytes(@name)
    + @columns.sum(column => text_bytes(column.title))
    + @variables.sum(variable => text_bytes(variable.name))
  @shape.bytes_needed() + overhead_bytes + code_bytes + site_bytes + name_bytes
}

internal fn Plan.labels(self, key: [Int], layout: Layout) -> List<Text> {
  List.filled_by(key.size, at => {
    if @columns[at].is_function { layout.functions[key[at]] } else { "{key[at]}" }
  })
}
