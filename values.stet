// The values that a probe can work out when it fires, for its filter, its keys and its histogram.
// Each is an Int, and as a condition, anything but 0 is true. None of them can write anything.

pub module

import ./assembly { Register }
import ./words { Operator, Width }

pub type Value =
  | number(Int)
  | fact(Fact)
  | register(Register)
  | argument(Register)
  | elapsed
  | variable(Text, Int?)
  | load(Width, Value)
  | apply(Value, Operator, Value)
  | choose(Value, Value, Value)

pub type Fact = time | core | thread | function | depth | return_value

// Lets a plain Int stand for a Value where a function takes a Term, as `plus` and `load` do. Where
// one takes a Value, write `number(n)`, as in `.set("flag", number(1))`.
pub trait Term { value(self) -> Value }

pub Value is Term {
  fn value(self) -> Value { self }
}

pub Int is Term {
  fn value(self) -> Value { :number(self) }
}

pub fn number(n: Int) -> Value { :number(n) }
pub fn time() -> Value { :fact(:time) }
pub fn core() -> Value { :fact(:core) }
pub fn thread() -> Value { :fact(:thread) }

// The function's number. A table that's grouped by it shows the function's name.
pub fn function() -> Value { :fact(:function) }

// How many calls are open around this one.
pub fn depth() -> Value { :fact(:depth) }

// Only a probe on a return can use this.
pub fn return_value() -> Value { :fact(:return_value) }

// The cycles since this call was entered. Only a probe on a return can use this.
pub fn elapsed() -> Value { :elapsed }

// An argument as it was passed, even on a return, when its register may have been overwritten.
pub fn argument(index: Register) -> Value { :argument(index) }

// This thread's value of a variable that probes share by name. If it hasn't been set, as in a
// request that began before the probe that sets it was attached, the event is dropped. It's unset
// again once the last probe that sets it is detached.
pub fn variable(name: Str) -> Value { :variable(name, none) }

// The same, but with a value to use until it's set, as for a counter or a flag.
pub fn variable_or(name: Str, initial: Int) -> Value { :variable(name, initial) }

// What a register holds when the probe fires.
pub fn register(index: Register) -> Value { :register(index) }

// Reads the machine's memory. At a bad address, the event is dropped.
pub fn load<T: Term>(address: T, width: Width = :word) -> Value { :load(width, address.value()) }

// Works out only the side that's chosen, so the condition can guard a load or a division.
pub fn choose<A: Term, B: Term>(take condition: Value, if_true: A, if_false: B) -> Value {
  :choose(condition, if_true.value(), if_false.value())
}

// If there's no exact answer, as for an overflow or a division by 0, the event is dropped.
pub fn Value.combine<T: Term>(take self, operator: Operator, other: T) -> Value {
  :apply(self, operator, other.value())
}

pub fn Value.plus<T: Term>(take self, other: T) -> Value { @combine(:add, other) }
pub fn Value.minus<T: Term>(take self, other: T) -> Value { @combine(:subtract, other) }
pub fn Value.times<T: Term>(take self, other: T) -> Value { @combine(:multiply, other) }
pub fn Value.divided_by<T: Term>(take self, other: T) -> Value { @combine(:divide, other) }
pub fn Value.equals<T: Term>(take self, other: T) -> Value { @combine(:equal, other) }
pub fn Value.differs_from<T: Term>(take self, other: T) -> Value { @combine(:not_equal, other) }
pub fn Value.below<T: Term>(take self, other: T) -> Value { @combine(:less, other) }
pub fn Value.at_most<T: Term>(take self, other: T) -> Value { @combine(:at_most, other) }
pub fn Value.above<T: Term>(take self, other: T) -> Value { @combine(:greater, other) }
pub fn Value.at_least<T: Term>(take self, other: T) -> Value { @combine(:at_least, other) }

// These give 1 or 0, and work out the second condition only if the first doesn't settle it.
pub fn Value.and_also(take self, other: Value) -> Value { choose(self, other.differs_from(0), 0) }
pub fn Value.or_else(take self, other: Value) -> Value { choose(self, 1, other.differs_from(0)) }
