// The language that programs for the simulated machine are written in.

pub module

import ./words { Operator, Width }

pub const register_count = 8

// Each call has registers of its own. Its arguments arrive in the first few, and the rest are 0.
pub type Register = Int where 0 <= it < register_count
pub type Registers = [Int; register_count]

// `:r(2)` is what register 2 holds, and `:n(2)` is the number 2.
pub type Operand = r(Register) | n(Int)
pub type Arguments = List<Operand> where it.size <= register_count

// An instruction takes one cycle, apart from `work` and `sleep`. A Register in one gets its result.
pub type Instruction<Target: Owned> =
  | set(Register, Operand)
  | compute(Register, Operand, Operator, Operand)
  | load(Register, Width, Operand)  // The operand is the address.
  | store(Width, Operand, Operand)  // The address comes first, and then the value.
  | label(Target)                   // Names a place in this function. It takes no time.
  | jump(Target)
  | jump_if(Operand, Target)  // Jumps unless the operand is 0.
  | call(Register, Target, Arguments)
  | ret(Operand)
  | work(Operand)   // Keeps the core busy for this many cycles.
  | sleep(Operand)  // Gives up the core for at least this many cycles.

// A function that reaches the end of its code returns 0.
pub data Function { name: Text, code: List<Instruction<Text>> }

pub type LinkError =
  | repeated_function(Text)
  | unknown_function(Text)
  | repeated_label(Text)
  | unknown_label(Text)

LinkError is Shown {
  fn text(self) -> Text {
    match self {
      :repeated_function(name) => "two functions are named {name}"
      :unknown_function(name) => "no function is named {name}"
      :repeated_label(name) => "a function has two labels named {name}"
      :unknown_label(name) => "a function jumps to {name}, but has no such label"
    }
  }
}

// Linked code. A function's number is its position in `names` and `starts`. A call's target is such
// a number, and a jump's is a position in `code`, which has no labels left in it.
pub type Program {
  pub readonly names: List<Text>,
  pub readonly starts: List<Size>,
  pub readonly code: List<Instruction<Size>>,
}

pub fn link(functions: [Function]) -> Program fails LinkError {
  var numbers = Map<Text, Size>()
  for number, function in functions {
    if numbers.has(function.name) { fail :repeated_function(function.name) }
    numbers[function.name] = number
  }

  var starts = List<Size>(), code = List<Instruction<Size>>()
  for function in functions {
    starts.push(code.size)
    labels = find_labels(function, code.size)
    for instruction in function.code {
      if resolve(instruction, numbers, labels) is some(linked) { code.push(linked) }
    }

    code.push(:ret(:n(0)))
  }

  Program { names: numbers.keys(), starts, code }
}

fn find_labels(function: Function, start: Size) -> Map<Text, Size> fails LinkError {
  var labels = Map<Text, Size>(), position = start
  for instruction in function.code {
    if instruction is :label(name) {
      if labels.has(name) { fail :repeated_label(name) }
      labels[name] = position
    } else {
      position += 1
    }
  }

  labels
}

fn resolve(
  instruction: Instruction<Text>,
  functions: Map<Text, Size>,
  labels: Map<Text, Size>,
) -> Instruction<Size>? fails LinkError {
  match instruction {
    :label(_) => none
    :jump(name) => :jump(labels.get(name) else fail :unknown_label(name))
    :jump_if(test, name) => :jump_if(test, labels.get(name) else fail :unknown_label(name))
    :call(to, name, arguments) => {
      :call(to, functions.get(name) else fail :unknown_function(name), arguments)
    }
    :set(to, value) => :set(to, value)
    :compute(to, left, operator, right) => :compute(to, left, operator, right)
    :load(to, width, address) => :load(to, width, address)
    :store(width, address, value) => :store(width, address, value)
    :ret(value) => :ret(value)
    :work(cycles) => :work(cycles)
    :sleep(cycles) => :sleep(cycles)
  }
}
