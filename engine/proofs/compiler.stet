// The steps that the compiler writes, and why running them gives what the values mean.

part of compiler

internal spec fn program_for(
  filters: [Value],
  results: [Value],
  edge: Edge,
  names: [Variable],
) -> [Step] {
  claim reads_entry(result) == (filters + results).any(value => uses_entry(value, edge))

  if filters.size == 0 { return steps_for_all(results, 0, edge, names) }
  steps_for(filters[0], 0, edge, names)
    + [:reject_if_zero(0)]
    + program_for(filters[1..], results, edge, names)
}

spec fn steps_for_all(wanted: [Value], slot: Int, edge: Edge, names: [Variable]) -> [Step] {
  claim reads_entry(result) == wanted.any(value => uses_entry(value, edge))

  if wanted.size == 0 { return [] }
  steps_for(wanted[0], slot, edge, names) + steps_for_all(wanted[1..], slot + 1, edge, names)
}

spec fn byte(n: Int) -> u8 {
  if 0 <= n < 256 { u8(n) } else { 0 }
}

spec fn steps_for(value: Value, slot: Int, edge: Edge, names: [Variable]) -> [Step] {
  claim result.size > 0
  claim reads_entry(result) == uses_entry(value, edge)

  here = byte(slot)
  match value {
    :number(number) => [:number(here, number)]
    :fact(fact) => [:fact(here, fact)]
    :register(register) => [:register(here, register)]
    :argument(register) => if edge is :on_entry {
      [:register(here, register)]
    } else {
      [:saved_argument(here, register)]
    }
    :elapsed => [:elapsed(here)]
    :variable(name, some(initial)) => [
      :number(here, initial),
      :variable(here, true, number_of(name, names)),
    ]
    :variable(name, none) => [:variable(here, false, number_of(name, names))]
    :load(width, address) => steps_for(address, slot, edge, names) + [:load(here, width)]
    :apply(left, operator, :number(number)) =>
      steps_for(left, slot, edge, names) + [:apply_number(here, operator, number)]
    :apply(left, operator, right) => steps_for(left, slot, edge, names)
      + steps_for(right, slot + 1, edge, names)
      + [:apply(here, operator, byte(slot + 1))]
    :choose(condition, if_true, if_false) => {
      (yes, no) = (steps_for(if_true, slot, edge, names), steps_for(if_false, slot, edge, names))
      steps_for(condition, slot, edge, names)
        + [:skip_if_zero(here, byte(yes.size + 1))]
        + yes
        + [:skip(byte(no.size))]
        + no
    }
  }
}

// What those steps leave in the slots, if the value has an answer.
spec fn slots_with(
  value: Value,
  slot: Int,
  slots: [Int],
  event: Event,
  scene: Scene,
  names: [Variable],
) -> [Int] {
  claim result.size == slots.size
  claim every below in 0..min(slot, slots.size) { result[below] == slots[below] }
  claim if 0 <= slot < slots.size and value_of(value, event, scene, names) returns word {
    result[slot] == word
  }

  if not (0 <= slot < slots.size) { return slots }
  word = value_of(value, event, scene, names) catch _ { return slots }
  scratch = match value {
    :load(_, inner) | :apply(inner, _, :number(_)) =>
      slots_with(inner, slot, slots, event, scene, names)
    :apply(left, _, right) => slots_with(
      right,
      slot + 1,
      slots_with(left, slot, slots, event, scene, names),
      event,
      scene,
      names,
    )
    :choose(condition, if_true, if_false) => {
      tested = slots_with(condition, slot, slots, event, scene, names)
      if tested[slot] != 0 {
        slots_with(if_true, slot, tested, event, scene, names)
      } else {
        slots_with(if_false, slot, tested, event, scene, names)
      }
    }
    else => slots
  }

  scratch.with_item_at(slot, word)
}

proof fn value_is_right(
  value: Value,
  slot: Int,
  rest: [Step],
  slots: [Int],
  edge: Edge,
  event: Event,
  scene: Scene,
  names: [Variable],
) {
  spec steps = steps_for(value, slot, edge, names)

  require slots.size == max_steps, slot >= 0, slot + steps.size <= max_steps
  require (edge is :on_entry) == (event.kind is :entered)
  decreases steps.size

  claim if value_of(value, event, scene, names) fails reason {
    execute(steps + rest, slots, event, scene) == :dropped(reason)
  }

  claim if value_of(value, event, scene, names) succeeds {
    execute(steps + rest, slots, event, scene)
      == execute(rest, slots_with(value, slot, slots, event, scene, names), event, scene)
  }

  here = byte(slot)
  if value is :load(width, address) {
    value_is_right(address, slot, [:load(here, width)] + rest, slots, edge, event, scene, names)
  } else if value is :apply(left, operator, :number(number)) {
    value_is_right(
      left,
      slot,
      [:apply_number(here, operator, number)] + rest,
      slots,
      edge,
      event,
      scene,
      names,
    )
  } else if value is :apply(left, operator, right) {
    last = [Step.apply(here, operator, byte(slot + 1))] + rest
    value_is_right(
      left,
      slot,
      steps_for(right, slot + 1, edge, names) + last,
      slots,
      edge,
      event,
      scene,
      names,
    )
    value_is_right(
      right,
      slot + 1,
      last,
      slots_with(left, slot, slots, event, scene, names),
      edge,
      event,
      scene,
      names,
    )
  } else if value is :choose(condition, if_true, if_false) {
    (yes, no) = (steps_for(if_true, slot, edge, names), steps_for(if_false, slot, edge, names))
    exit = [Step.skip(byte(no.size))] + no + rest
    tested = slots_with(condition, slot, slots, event, scene, names)
    value_is_right(
      condition,
      slot,
      [Step.skip_if_zero(here, byte(yes.size + 1))] + yes + exit,
      slots,
      edge,
      event,
      scene,
      names,
    )
    value_is_right(if_true, slot, exit, tested, edge, event, scene, names)
    value_is_right(if_false, slot, rest, tested, edge, event, scene, names)
  }
}

proof fn values_are_right(
  wanted: [Value],
  slot: Int,
  slots: [Int],
  edge: Edge,
  event: Event,
  scene: Scene,
  names: [Variable],
) {
  spec steps = steps_for_all(wanted, slot, edge, names)

  require slots.size == max_steps, slot >= 0, slot + steps.size <= max_steps
  require (edge is :on_entry) == (event.kind is :entered)
  decreases wanted.size

  claim if values_of(wanted, event, scene, names) fails reason {
    execute(steps, slots, event, scene) == :dropped(reason)
  }

  claim if values_of(wanted, event, scene, names) returns words {
    execute(steps, slots, event, scene) is :passed(after)
      and (slots[..slot] + words).is_prefix_of(after)
  }

  if wanted.size > 0 {
    value_is_right(
      wanted[0],
      slot,
      steps_for_all(wanted[1..], slot + 1, edge, names),
      slots,
      edge,
      event,
      scene,
      names,
    )
    values_are_right(
      wanted[1..],
      slot + 1,
      slots_with(wanted[0], slot, slots, event, scene, names),
      edge,
      event,
      scene,
      names,
    )
  }
}

// Whatever was in the slots, a compiled program rejects, drops or passes just when its filters and
// results say so, and if it passes, it leaves those results in the first slots.
internal proof fn program_is_right(
  filters: [Value],
  results: [Value],
  slots: [Int],
  edge: Edge,
  event: Event,
  scene: Scene,
  names: [Variable],
) {
  spec code = program_for(filters, results, edge, names)
  spec meant = answer_of(filters, results, event, scene, names)

  require slots.size == max_steps, code.size <= max_steps
  require (edge is :on_entry) == (event.kind is :entered)
  decreases filters.size

  claim execute(code, slots, event, scene).outcome() == meant.outcome()
  claim if meant is :passed(words) {
    execute(code, slots, event, scene) is :passed(after) and words.is_prefix_of(after)
  }

  if filters.size == 0 {
    values_are_right(results, 0, slots, edge, event, scene, names)
  } else {
    rest = [Step.reject_if_zero(0)] + program_for(filters[1..], results, edge, names)
    value_is_right(filters[0], 0, rest, slots, edge, event, scene, names)
    program_is_right(
      filters[1..],
      results,
      slots_with(filters[0], 0, slots, event, scene, names),
      edge,
      event,
      scene,
      names,
    )
  }
}
