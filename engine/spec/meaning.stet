// What a probe's values mean, with no compiler in between. Only proofs use this.

import ../../events { Event }
import ../../values { Fact, Value }
import ../../words { Operator, Width, is_word }
import ../bytecode { Outcome }
import ../ledger { Reason }
import ../probe { Edge }
import ../threads { Setting }
import ../variables { Variable }

// How a call began.
pub spec data Entry { function: Int, depth: Int, time: Int, arguments: List<Int> }

// What a probe is told of its thread.
pub spec data Scene {
  entry: Entry?,    // That of the call that's returning.
  why_not: Reason,  // What to report if the entry is needed and there's none.
  variables: List<Setting>,
}

pub spec type Answer = passed(List<Int>) | rejected | dropped(Reason)

pub spec fn Answer.outcome(self) -> Outcome {
  match self {
    :passed(_) => :passed
    :rejected => :rejected
    :dropped(reason) => :dropped(reason)
  }
}

// The filters are tried in order, and then the results are worked out in order. The first filter
// that's false or value that has no answer decides. `names` gives each variable its number.
pub spec fn answer_of(
  filters: [Value],
  results: [Value],
  event: Event,
  scene: Scene,
  names: [Variable],
) -> Answer {
  claim if result is :passed(words) { words.size == results.size }
  claim if result is :dropped(:hold_full) { scene.why_not is :hold_full }

  if filters.size == 0 {
    return :passed(values_of(results, event, scene, names) catch reason { return :dropped(reason) })
  }

  first = value_of(filters[0], event, scene, names) catch reason { return :dropped(reason) }
  if first == 0 { :rejected } else { answer_of(filters[1..], results, event, scene, names) }
}

pub spec fn values_of(wanted: [Value], event: Event, scene: Scene, names: [Variable]) -> [Int]
    fails Reason {
  claim if succeeds { result.size == wanted.size }
  claim if fails :hold_full { scene.why_not is :hold_full }

  if wanted.size == 0 { return [] }
  [value_of(wanted[0], event, scene, names)] + values_of(wanted[1..], event, scene, names)
}

pub spec fn value_of(value: Value, event: Event, scene: Scene, names: [Variable]) -> Int
    fails Reason {
  claim if fails :hold_full { scene.why_not is :hold_full }

  match value {
    :number(number) => number
    :fact(fact) => fact_of(fact, event)
    :register(register) => event.registers[register]
    :argument(register) => if event.kind is :entered {
      event.registers[register]
    } else {
      scene.argument(register)
    }
    :elapsed => scene.elapsed(event)
    :variable(name, initial) => scene.variable(number_of(name, names), initial)
    :load(width, address) => loaded(event, value_of(address, event, scene, names), width)
    :apply(left, operator, right) =>
      applied(value_of(left, event, scene, names), operator, value_of(right, event, scene, names))
    :choose(condition, if_true, if_false) => if value_of(condition, event, scene, names) != 0 {
      value_of(if_true, event, scene, names)
    } else {
      value_of(if_false, event, scene, names)
    }
  }
}

// Whether a value has the elapsed time in it, or on a return, an argument.
pub spec fn uses_entry(value: Value, edge: Edge) -> Bool {
  match value {
    :elapsed => true
    :argument(_) => edge is :on_return
    :load(_, address) => uses_entry(address, edge)
    :apply(left, _, right) => uses_entry(left, edge) or uses_entry(right, edge)
    :choose(condition, if_true, if_false) =>
      uses_entry(condition, edge) or uses_entry(if_true, edge) or uses_entry(if_false, edge)
    :number(_) | :fact(_) | :register(_) | :variable(_, _) => false
  }
}

pub spec fn fact_of(fact: Fact, event: Event) -> Int {
  match fact {
    :time => event.time
    :core => event.core
    :thread => event.thread
    :function => event.function
    :depth => event.depth
    :return_value => if event.kind is :returned(value) { value } else { 0 }
  }
}

pub spec fn Scene.argument(self, register: Int) -> Int fails Reason {
  entry = @entry else fail @why_not
  entry.arguments.get(register) else 0
}

pub spec fn Scene.elapsed(self, event: Event) -> Int fails Reason {
  entry = @entry else fail @why_not
  event.time - entry.time
}

pub spec fn Scene.variable(self, number: Int, initial: Int?) -> Int fails Reason {
  match @variables.get(number) {
    some(:known(value)) => value
    some(:unset) => initial else fail :unset_variable
    some(:lost) => fail :lost_variable
    none => fail :too_many_threads
  }
}

pub spec fn number_of(name: Str, names: [Variable]) -> Size {
  names.first_where(variable => variable.name == name)?.number else 0
}

pub spec fn loaded(event: Event, address: Int, width: Width) -> Int fails Reason {
  opaque

  if not is_word(address) { fail :bad_address }
  event.memory.load(address, width) else fail :bad_address
}

pub spec fn applied(left: Int, operator: Operator, right: Int) -> Int fails Reason {
  opaque

  if not (is_word(left) and is_word(right)) { fail :bad_arithmetic }
  operator.apply(left, right) else fail :bad_arithmetic
}
