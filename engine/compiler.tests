import ../events { Event }
import ../values { choose, elapsed, load, number, register, return_value, time }
import ../words { Memory }
import ./bytecode { Outcome, run }
import ./ledger { Reason }
import ./threads { Limits, make_threads }

const registers = [0, 1, 2, 8, -1, 63, Int.max_value(), Int.min_value()]
const arguments = [3, 4, 5, 6, 7, 8, 9, 10]

// It starts at address 0, so that small generated numbers are often good addresses.
const memory = Memory { base: 0, bytes: List.filled_by(24, i => u8(i * 11)) }

type Answer = results(List<Int>) | rejected | dropped(Reason)

fn compiled_answer(filters: [Value], results: [Value]) -> Answer {
  event = Event {
    kind: :returned(-6),
    sequence: 0,
    time: 100,
    core: 2,
    thread: 3,
    function: 4,
    depth: 5,
    registers,
    memory,
  }

  var variables = Variables([], max_steps)
  code = compile(:on_return, filters, results, edit variables)
  var thread = copy make_threads(Limits { threads: 1, variables: variables.used.size })[0]
  for variable in variables.used {
    thread.set_variable(variable.number, :known(variable.name.size))
  }

  thread.enter(Event { ..event, kind: :entered, time: 70, registers: arguments })

  var slots = [77; max_steps]
  match run(code, event, thread, edit slots) {
    :passed => :results(copy slots[..results.size])
    :rejected => :rejected
    :dropped(reason) => :dropped(reason)
  }
}

fn plain_value(value: Value) -> Int fails Reason {
  match value {
    :number(n) => n
    :fact(:time) => 100
    :fact(:core) => 2
    :fact(:thread) => 3
    :fact(:function) => 4
    :fact(:depth) => 5
    :fact(:return_value) => -6
    :register(index) => registers[index]
    :argument(index) => arguments[index]
    :elapsed => 30
    :variable(name, _) => name.size
    :load(width, address) => memory.load(plain_value(address), width) else fail :bad_address
    :apply(a, operator, b) =>
      operator.apply(plain_value(a), plain_value(b)) else fail :bad_arithmetic
    :choose(condition, a, b) => plain_value(if plain_value(condition) != 0 { a } else { b })
  }
}

fn plain_answer(filters: [Value], results: [Value]) -> Answer {
  {
    if filters.any(filter => plain_value(filter) == 0) { return :rejected }
    :results(results.map(value => plain_value(value)))
  } catch reason {
    :dropped(reason)
  }
}

test "compiled code agrees with working the values out directly" (
  filter: Value?,
  a: Value,
  b: Value,
) {
  filters: List<Value> = if filter is some(value) { [value] } else { [] }
  expect compiled_answer(filters, [a, b]) == plain_answer(filters, [a, b])
}

test "a condition guards a bad load" {
  bad = load(1000)
  expect compiled_answer([], [bad]) == :dropped(:bad_address)
  expect compiled_answer([register(0), bad], []) == :rejected
  guarded = [register(0).and_also(bad), register(2).or_else(bad), choose(register(0), bad, 9)]
  expect compiled_answer([], guarded) == :results([0, 1, 9])
}

test "each helper means what its name says" {
  now = time()
  sums = [now.plus(8), now.minus(8), now.times(8), now.divided_by(register(3))]
  expect compiled_answer([], sums) == :results([108, 92, 800, 12])

  n = each(99, 100, 101)
  tests = [
    now.equals(n),
    now.differs_from(n),
    now.below(n),
    now.at_most(n),
    now.above(n),
    now.at_least(n),
  ]
  truths = [100 == n, 100 != n, 100 < n, 100 <= n, 100 > n, 100 >= n]
  expect compiled_answer([], tests) == :results(truths.map(truth => Int(truth)))
}

fn compile_entry(results: [Value]) -> Code {
  var variables = Variables([], 0)
  compile(:on_entry, [], results, edit variables)
}

fn chain(steps: Int) -> Value {
  var value = number(1)
  for _ in 1..steps { value = value.plus(1) }
  value
}

test "a program may have 256 steps and no more" {
  expect compiled_answer([], [chain(256)]) == :results([256])
  expect compiled_answer([], [choose(register(0), chain(252), 7)]) == :results([7])
  expect compiled_answer([], List.filled(256, time())) == :results(List.filled(256, 100))
  expect compile_entry([chain(each(257, 1000))]) fails Refusal.too_long
  expect compile_entry(List.filled(257, time())) fails Refusal.too_long
}

test "an entry has no return value or elapsed time" {
  expect compile_entry([each(return_value(), elapsed()).below(0)]) fails Refusal.only_on_return
}
