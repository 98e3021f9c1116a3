// Compiles a probe's values to bytecode. Slots are used as a stack: a value is worked out in its
// own slot, with the help of those above it.

import ../events { Event }
import ../values { Value }
import ./bytecode { Code, Step, execute, max_steps, reads_entry }
import ./probe { Edge }
import ./refusal { Refusal }
import ./spec/meaning { Scene, answer_of, number_of, uses_entry, value_of, values_of }
import ./variables { Variable, Variables }

part proofs/compiler

type Compiler { edge: Edge, variables: Variables, steps: Code = [] }

// The program rejects an event at the first filter that's false. Otherwise it leaves the results in
// its first slots, in order.
internal fn compile(
  edge: Edge,
  filters: [Value],
  results: [Value],
  edit variables: Variables,
) -> Code fails Refusal {
  claim never fails :over_allowance(_, _)
  claim (old variables).used.is_prefix_of(variables.used)
    and variables.in_use == old variables.in_use
  claim if succeeds {
    every names: List<Variable> {
      if variables.used.is_prefix_of(names) { result == program_for(filters, results, edge, names) }
    }
  }

  var compiler = Compiler { edge, variables }
  {
    for at, filter in filters {
      invariant every names: List<Variable> {
        if compiler.variables.used.is_prefix_of(names) {
          compiler.steps + program_for(filters[at..], results, edge, names)
            == program_for(filters, results, edge, names)
        }
      }

      compiler.add_value(filter, 0)
      compiler.add(:reject_if_zero(0))
    }

    for slot, value in results {
      invariant every names: List<Variable> {
        if compiler.variables.used.is_prefix_of(names) {
          compiler.steps + steps_for_all(results[slot..], slot, edge, names)
            == program_for(filters, results, edge, names)
        }
      }

      compiler.add_value(value, slot_at(slot))
    }
  } catch TooDeep(_) {
    fail Refusal.too_long
  }

  variables = compiler.variables
  compiler.steps.shrink_to_fit()
  compiler.steps
}

fn Compiler.add_value(edit self, value: Value, slot: u8) {
  max_depth max_steps  // Each level takes at least one step.
  claim never fails Refusal.over_allowance(_, _)
  claim @variables.in_use == old @variables.in_use
  claim @edge == old @edge and (old @variables).used.is_prefix_of(@variables.used)
  claim if succeeds {
    every names: List<Variable> {
      if @variables.used.is_prefix_of(names) {
        @steps == old @steps + steps_for(value, slot, @edge, names)
      }
    }
  }

  match value {
    :number(number) => @add(:number(slot, number))
    :fact(fact) => {
      if fact is :return_value and @edge is :on_entry { fail Refusal.only_on_return }
      @add(:fact(slot, fact))
    }
    :register(register) => @add(:register(slot, register))
    :argument(register) => match @edge {
      :on_entry => @add(:register(slot, register))
      :on_return => @add(:saved_argument(slot, register))
    }
    :elapsed => {
      if @edge is :on_entry { fail Refusal.only_on_return }
      @add(:elapsed(slot))
    }
    :variable(name, initial) => {
      if initial is some(number) { @add(:number(slot, number)) }
      @add(:variable(slot, initial is not none, @variables.number_for(name)))
    }
    :load(width, address) => {
      @add_value(address, slot)
      @add(:load(slot, width))
    }
    :apply(left, operator, :number(number)) => {
      @add_value(left, slot)
      @add(:apply_number(slot, operator, number))
    }
    :apply(left, operator, right) => {
      other = slot_at(Int(slot) + 1)
      @add_value(left, slot)
      @add_value(right, other)
      @add(:apply(slot, operator, other))
    }
    :choose(condition, if_true, if_false) => {
      @add_value(condition, slot)
      branch = @add_placeholder()
      @add_value(if_true, slot)
      exit = @add_placeholder()
      @steps[branch] = :skip_if_zero(slot, @steps_after(branch))
      @add_value(if_false, slot)
      @steps[exit] = :skip(@steps_after(exit))
    }
  }
}

fn Compiler.add(edit self, step: Step) fails Refusal {
  if @steps.size == max_steps { fail :too_long }
  @steps.push(step)
}

// Makes room for a skip whose length isn't known yet, and returns its position.
fn Compiler.add_placeholder(edit self) -> Size fails Refusal {
  @add(:skip(0))
  @steps.size - 1
}

fn Compiler.steps_after(self, position: Size) -> u8 { u8(@steps.size - position - 1) }

// Each slot below this one takes a step to fill, so a program that runs out of slots is too long.
fn slot_at(position: Int) -> u8 fails Refusal { u8.of(position) else fail :too_long }
