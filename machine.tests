import ./assembly { Function, Instruction, link }

const factorial = Function {
  name: "factorial",
  code: [
    :jump_if(:r(0), "more"),
    :ret(:n(1)),
    :label("more"),
    :compute(1, :r(0), :subtract, :n(1)),
    :call(1, "factorial", [:r(1)]),
    :compute(1, :r(1), :multiply, :r(0)),
    :ret(:r(1)),
  ],
}

fn machine_for(code: List<Instruction<Text>>, options: Options = Options {}) -> Machine {
  Machine(link([Function { name: "main", code }, factorial]), Memory(16), options)
}

fn Machine.log_until(edit self, time: Time) -> List<Text> {
  var log = List<Text>()
  @run_until(
    time,
    event => log.push(
      "{event.time} c{event.core} t{event.thread} d{event.depth} {event.kind.word()}"
    ),
  )
  log
}

fn Kind.word(self) -> Text {
  match self {
    :thread_started => "start"
    :entered => "in"
    :returned(value) => "out {value}"
    :thread_ended => "end"
  }
}

fn outcome(code: List<Instruction<Text>>) -> Status? {
  var machine = machine_for(code)
  machine.spawn("main")
  _ = machine.log_until(1_000_000)
  machine.status(0)
}

test outcome {
  [:call(3, "factorial", [:n(10)]), :ret(:r(3))] => :finished(3_628_800)
  [:store(:word, :n(4096), :n(258)), :load(0, :byte, :n(4096)), :ret(:r(0))] => :finished(2)
  [:set(7, :n(5)), :ret(:r(7))]                  => :finished(5)
  [:label("top"), :jump("top")]                  => :running
  [:load(0, :word, :n(0))]                       => :crashed(:bad_address(0))
  [:store(:word, :n(4105), :n(1))]               => :crashed(:bad_address(4105))
  [:call(0, "factorial", [:n(21)])]              => :crashed(:bad_arithmetic)
  [:call(0, "main", [])]                         => :crashed(:stack_overflow)
  [:work(:n(-1))]                                => :crashed(:bad_duration(-1))
  [:sleep(:n(Int.max_value()))]                  => :crashed(:bad_duration(Int.max_value()))
}

test "each call and return is announced, with its time and depth" {
  var machine = machine_for([])
  machine.spawn("factorial", [1])
  expect machine.log_until(100) == [
    "0 c0 t0 d0 start", "0 c0 t0 d0 in",
    "3 c0 t0 d1 in",
    "5 c0 t0 d1 out 1",
    "7 c0 t0 d0 out 1",
    "7 c0 t0 d0 end",
  ]
}

test "an event has the functions of the calls around it, and a crash leaves none open" {
  var machine = machine_for([:call(0, "factorial", [:n(1)]), :call(0, "factorial", [:n(21)])])
  machine.spawn("main")
  var seen = List<List<Size>>()
  machine.run_until(1000, event => {
    expect event.callers.size == event.depth
    seen.push(copy event.callers)
  })

  expect seen[..7] == [[], [], [0], [0, 1], [0, 1], [0], [0]] and seen.last() == []
}

test "work keeps a core, and sleep gives it up" {
  var working = machine_for([:work(:n(50))], Options { cores: 1 })
  var sleeping = machine_for([:sleep(:n(50))], Options { cores: 1 })
  for _ in 0..2 {
    working.spawn("main")
    sleeping.spawn("main")
  }

  expect working.log_until(200).last() == "102 c0 t1 d0 end"
  expect sleeping.log_until(200).last() == "52 c0 t1 d0 end"
}

test "a thread's number is used again once it has ended" {
  var machine = machine_for([:sleep(:r(0))])
  expect [10, 500, 10].map(nap => machine.spawn("main", [nap])) == [0, 1, 2]
  _ = machine.log_until(100)
  expect [0, 0, 0].map(nap => machine.spawn("main", [nap])) == [0, 2, 3]
  expect machine.spawn("missing") fails :unknown_function("missing")
}

test "running in stages gives the same events as running at once" (pause: u8) {
  var whole = machine_for([], Options { cores: 2, time_slice: 4 })
  for n in [9, 3, 12] { whole.spawn("factorial", [n]) }
  var staged = copy whole
  expect staged.log_until(pause) + staged.log_until(300) == whole.log_until(300)
}
