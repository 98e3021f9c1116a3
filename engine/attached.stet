// A probe that has been compiled, and what it has gathered.

import ../events { Event, Layout }
import ./bytecode { Code, Outcome, Slots }
import ./compiler
import ./heap { block_bytes, text_bytes }
import ./ledger { Fate, Ledger }
import ./probe { Action, Edge, Hold, Probe }
import ./refusal { Refusal }
import ./samples { are_rows_of, is_row_of, with_key }
import ./snapshot { Table }
import ./threads { Thread }
import ./totals { Row, Shape, Totals }
import ./variables { Variable, Variables }

// Covers a probe's own record.
const overhead_bytes = 1024
const step_bytes = 16
const place_bytes = 32  // A place in a site's list may be all that the list has.

data Column { title: Text, is_function: Bool }

// All that can be known of a probe before its memory is set aside.
internal data Plan {
  name: Text,
  edge: Edge,
  function: Size?,
  code: Code,
  variables: List<Variable>,
  sets: Size?,      // The variable that gets the program's result.
  request: Size?,   // The function whose return the events are held for.
  keep_code: Code,  // This runs on that return, and passes if they're to be kept.
  columns: List<Column>,
  shape: Shape,
}

internal fn plan_for(name: Str, probe: Probe, layout: Layout, take variables: Variables) -> Plan
    fails Refusal {
  // No histogram or variable is left out of the plan, and no condition is tried on the wrong call.
  claim if succeeds {
    every wanted in probe.actions {
      match wanted {
        :histogram(_, scale) => result.shape.scale == scale and result.sets is none
        :set(_, _) => result.sets is not none
      }
    }
  }

  claim if succeeds {
    every hold in probe.holds {
      result.request is some(judged) and layout.functions[judged] == hold.request
    }
  }

  if probe.actions.size > 1 { fail :too_many_actions }
  action: read Action? = probe.actions.first()

  var results = probe.keys.map(key => key.value)
  if action is some(:histogram(value, _) | :set(_, value)) { results.push(value) }
  if action is some(:set(_, _)) and (probe.keys.size > 0 or probe.holds.size > 0) {
    fail :setter_has_no_table
  }

  request = request_of(probe.holds)
  sets = if action is some(:set(target, _)) { some(variables.number_for(target)) } else { none }
  code = compiler.compile(probe.edge, probe.filters, results, edit variables)
  keep_filters = probe.holds.map(hold => hold.keep_if)
  keep_code = compiler.compile(:on_return, keep_filters, [], edit variables)

  Plan {
    name,
    edge: probe.edge,
    function: if probe.function is some(wanted) { function_number(wanted, layout) } else { none },
    code,
    variables: variables.into_used(),
    sets,
    request: if request is some(wanted) { function_number(wanted, layout) } else { none },
    keep_code,
    columns: probe.keys.map(key => Column {
      title: key.title,
      is_function: key.value is :fact(:function),
    }),
    shape: Shape {
      cores: layout.cores,
      key_width: probe.keys.size,
      max_groups: if probe.keys.is_empty() { 1 } else { probe.max_groups },
      scale: if action is some(:histogram(_, scale)) { scale } else { none },
    },
  }
}

// An event is judged once, at one return, so all of its conditions must be about that request.
fn request_of(holds: [Hold]) -> Text? fails Refusal {
  first = try holds.first()
  if holds.first_where(hold => hold.request != first.request) is some(other) {
    fail :different_requests(first.request, other.request)
  }

  first.request
}

fn function_number(name: Str, layout: Layout) -> Size fails Refusal {
  layout.functions.find_where(each => each == name) else fail :unknown_function(name)
}

internal fn Plan.bytes_needed(self, layout: Layout) -> i128 {
  code_bytes = block_bytes(step_bytes * @code.size) + block_bytes(step_bytes * @keep_code.size)
  places = if @function is none { layout.functions.size } else { 1 }
  site_bytes = place_bytes * (places + Int(@request is not none))
  name_bytes = text_bytes(@name)
    + @columns.sum(column => text_bytes(column.title))
    + @variables.sum(variable => text_bytes(variable.name))
  @shape.bytes_needed() + overhead_bytes + code_bytes + site_bytes + name_bytes
}

internal type Attached {
  internal readonly plan: Plan,
  internal readonly charge: Size,  // The bytes that were taken from the allowance for it.
  internal readonly totals: Totals,
  internal readonly ledger: Ledger,

  // What `judge` made of the request that's now returning.
  internal readonly verdict: Outcome = :rejected,
}
  claim @totals.shape == @plan.shape

  // The events that the ledger calls counted are those in the table, if the probe has one.
  claim @totals.samples.size == if @plan.sets is none { @ledger.counted } else { 0 }

internal fn Attached.new(take plan: Plan, charge: Size) -> Attached {
  Attached { totals: Totals(plan.shape), ledger: ledger.new(), plan, charge }
}

// `position` is this probe's own, in the tracer's list.
internal fn Attached.fire(
  edit self,
  position: Size,
  event: Event,
  edit thread: Thread,
  edit slots: Slots,
) {
  fate = match bytecode.run(@plan.code, event, thread, edit slots) {
    :rejected => return
    :dropped(reason) => {
      // The old value would put later events under the wrong key.
      if @plan.sets is some(variable) { thread.set_variable(variable, :lost) }
      Fate.dropped(reason)
    }
    :passed => @plan.act(position, event, edit thread, edit @totals, slots)
  }

  @ledger.add(fate)
}

inline fn Plan.act(
  self,
  position: Size,
  event: Event,
  edit thread: Thread,
  edit totals: Totals,
  slots: Slots,
) -> Fate {
  if @sets is some(variable) {
    if thread.set_variable(variable, :known(slots[0])) {
      :counted
    } else {
      :dropped(:too_many_threads)
    }
  } else if @request is some(request) {
    results = slots[..@shape.result_count()]
    if thread.hold(request, position, results) is some(reason) { :dropped(reason) } else { :held }
  } else {
    tally(edit totals, event.core, slots)
  }
}

// Decides, at a request's return, what `settle` will do with the events that were held for it.
internal fn Attached.judge(edit self, event: Event, thread: Thread, edit slots: Slots) {
  @verdict = bytecode.run(@plan.keep_code, event, thread, edit slots)
}

internal fn Attached.settle(edit self, core: Size, results: [Int]) {
  require @plan.sets is none
  spec sample = (old @plan).shape.sample(core, results)
  spec is_kept = old @verdict is :passed and (old @totals).has_room_for(sample.key)

  // Only a request that passed its test can put a held event in the table.
  claim if @verdict is not :passed { identical(@totals, old @totals) }
  claim @totals.samples == old @totals.samples + if is_kept { [sample] } else { [] }
  claim @ledger.has_settled(old @ledger, match old @verdict {
    :passed => if is_kept { Fate.counted } else { Fate.dropped(:table_full) }
    :rejected => Fate.discarded
    :dropped(reason) => Fate.dropped(reason)
  })

  fate = match @verdict {
    :passed => tally(edit @totals, core, results)
    :rejected => :discarded
    :dropped(reason) => :dropped(reason)
  }

  @ledger.settle(fate)
}

// Reports that a held event will never be judged.
internal fn Attached.abandon(edit self) { @ledger.settle(:dropped(:never_judged)) }

fn tally(edit totals: Totals, core: Size, results: [Int]) -> Fate {
  if totals.add(core, results) { :counted } else { :dropped(:table_full) }
}

internal fn Attached.table(self, layout: Layout) -> Table {
  claim @is_shown_by(result)

  var rows = @totals.rows()
  spec plain = rows
  for at, edit row in rows {
    invariant rows.size == plain.size
    invariant every other in 0..rows.size {
      rows[other] == Row { ..plain[other], labels: rows[other].labels }
    }

    row.labels = @plan.labels(row.key, layout)
  }

  prove rows.map(row => row.key) == plain.map(row => row.key)
  prove rows.map(row => row.count) == plain.map(row => row.count)
  prove every at in 0..rows.size {
    is_row_of(rows[at], with_key(@totals.samples, rows[at].key), @plan.shape)
  } by {
    prove is_row_of(plain[at], with_key(@totals.samples, plain[at].key), @plan.shape)
  }

  Table {
    name: @plan.name,
    titles: @plan.columns.map(column => column.title),
    rows,
    ledger: @ledger,
  }
}

// The table has this probe's ledger, and rows that add up to the events that the ledger counted.
internal spec fn Attached.is_shown_by(self, shown: Table) -> Bool {
  shown.name == @plan.name
    and identical(shown.ledger, @ledger)
    and are_rows_of(shown.rows, @totals.samples, @plan.shape)
    and (@plan.sets is not none or shown.rows.sum(row => row.count) == shown.ledger.counted)
}

fn Plan.labels(self, key: [Int], layout: Layout) -> List<Text> {
  List.filled_by(key.size, at => {
    if @columns[at].is_function { layout.functions[key[at]] } else { "{key[at]}" }
  })
}
