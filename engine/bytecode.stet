// The programs that probes are compiled to, and the code that runs them. A program can only write
// to its own slots, and can only jump forward.

import ../assembly { Register }
import ../events { Event }
import ../values { Fact }
import ../words { Operator, Width }
import ./ledger { Reason }
import ./spec/meaning { Answer, Scene, applied, fact_of, loaded }
import ./threads { Thread }

pub const max_steps = 256

// A program can't fill more slots than it has steps, and every u8 is a slot.
pub type Slots = [Int; max_steps]

// The first u8 is the slot that the step reads or writes, apart from in `skip`.
pub type Step =
  | number(u8, Int)
  | fact(u8, Fact)
  | register(u8, Register)
  | saved_argument(u8, Register)
  | elapsed(u8)
  | variable(u8, Bool, Size)  // The Bool says whether the slot already has an initial value.
  | load(u8, Width)
  | apply(u8, Operator, u8)
  | apply_number(u8, Operator, Int)
  | skip(u8)
  | skip_if_zero(u8, u8)
  | reject_if_zero(u8)

pub type Code = List<Step> where it.size <= max_steps

// If a program passes, its results are in the first slots.
pub type Outcome = passed | rejected | dropped(Reason)

// Whether the program has to be told of the entry that belongs to its return.
pub fn needs_entry(code: Code) -> Bool {
  claim result == reads_entry(code)

  code.any(step => step is :saved_argument(_, _) | :elapsed(_))
}

internal spec fn reads_entry(steps: [Step]) -> Bool {
  steps.count(step => step is :saved_argument(_, _) | :elapsed(_)) > 0
}

// What a program does. If it passes, the answer has all of the slots.
internal spec fn execute(code: [Step], slots: [Int], event: Event, scene: Scene) -> Answer {
  require slots.size == max_steps
  decreases code.size

  step = code.first() else return :passed(slots)
  if step is :reject_if_zero(slot) and slots[slot] == 0 { return :rejected }
  after = slots_after(step, slots, event, scene) catch reason { return :dropped(reason) }
  execute(code[min(1 + skipped_by(step, slots), code.size)..], after, event, scene)
}

internal spec fn skipped_by(step: Step, slots: [Int]) -> Int {
  require slots.size == max_steps

  match step {
    :skip(count) => count
    :skip_if_zero(slot, count) if slots[slot] == 0 => count
    else => 0
  }
}

internal spec fn slots_after(step: Step, slots: [Int], event: Event, scene: Scene) -> [Int]
    fails Reason {
  require slots.size == max_steps
  claim if succeeds { result.size == max_steps }

  match step {
    :number(slot, number) => slots.with_item_at(slot, number)
    :fact(slot, fact) => slots.with_item_at(slot, fact_of(fact, event))
    :register(slot, register) => slots.with_item_at(slot, event.registers[register])
    :saved_argument(slot, register) => slots.with_item_at(slot, scene.argument(register))
    :elapsed(slot) => slots.with_item_at(slot, scene.elapsed(event))
    :variable(slot, has_initial, number) => slots.with_item_at(
      slot,
      scene.variable(number, if has_initial { some(slots[slot]) } else { none }),
    )
    :load(slot, width) => slots.with_item_at(slot, loaded(event, slots[slot], width))
    :apply(slot, operator, other) =>
      slots.with_item_at(slot, applied(slots[slot], operator, slots[other]))
    :apply_number(slot, operator, number) =>
      slots.with_item_at(slot, applied(slots[slot], operator, number))
    :skip(_) | :skip_if_zero(_, _) | :reject_if_zero(_) => slots
  }
}

internal fn run(code: Code, event: Event, thread: Thread, edit slots: Slots) -> Outcome {
  spec scene = thread.state().scene(event)
  spec answer = execute(code, old slots, event, scene)

  claim result == answer.outcome()
  claim if answer is :passed(after) { slots == after }
  claim terminates
  claim never allocates

  var next = 0
  while next < code.size {
    decreases max(code.size - next, 0)  // So no step runs twice.
    invariant execute(code[min(next, code.size)..], slots, event, scene) == answer

    step = code[next]
    next += 1
    match step {
      :number(slot, number) => slots[slot] = number
      :fact(slot, fact) => slots[slot] = read_fact(fact, event)
      :register(slot, register) => slots[slot] = event.registers[register]
      :saved_argument(slot, register) => {
        call = thread.call_ending_at(event) else return :dropped(thread.why_call_is_missing())
        slots[slot] = call.arguments[register]
      }
      :elapsed(slot) => {
        call = thread.call_ending_at(event) else return :dropped(thread.why_call_is_missing())
        slots[slot] = event.time - call.entered_at
      }
      :variable(slot, has_initial, number) => match thread.variable(number) {
        some(:known(value)) => slots[slot] = value
        some(:unset) => if not has_initial { return :dropped(:unset_variable) }
        some(:lost) => return :dropped(:lost_variable)
        none => return :dropped(:too_many_threads)
      }
      :load(slot, width) => {
        slots[slot] = event.memory.load(slots[slot], width) else return :dropped(:bad_address)
      }
      :apply(slot, operator, other) => {
        slots[slot] =
          operator.apply(slots[slot], slots[other]) else return :dropped(:bad_arithmetic)
      }
      :apply_number(slot, operator, number) => {
        slots[slot] = operator.apply(slots[slot], number) else return :dropped(:bad_arithmetic)
      }
      :skip(count) => next += count
      :skip_if_zero(slot, count) => if slots[slot] == 0 { next += count }
      :reject_if_zero(slot) => if slots[slot] == 0 { return :rejected }
    }
  }

  :passed
}

inline fn read_fact(fact: Fact, event: Event) -> Int {
  match fact {
    :time => event.time
    :core => event.core
    :thread => event.thread
    :function => event.function
    :depth => event.depth
    :return_value => {
      :returned(value) = event.kind else panic("only a probe on a return reads the return value")
      value
    }
  }
}
