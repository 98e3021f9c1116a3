// A simulated machine whose threads share a memory and take turns on several cores. It's
// deterministic, and tells an observer about each call and each return.

pub module

import ./assembly { Arguments, LinkError, Operand, Program, Registers, register_count }
import ./events { Count, Event, Kind, Layout, Time, end_of_time }
import ./words { Memory }

pub data Options {
  cores: Count = 4,
  time_slice: Count = 1000,   // After this many cycles, a thread goes to the back of the queue.
  max_depth: Count = 10_000,  // The calls that one thread may have open.
}

pub type Crash = bad_address(Int) | bad_arithmetic | bad_duration(Int) | stack_overflow
pub type Status = running | finished(Int) | crashed(Crash)

// `next` is the position of the call's next instruction.
type Call { function: Size, next: Size, registers: Registers }

type Thread {
  call: Call,
  callers: List<Call> = [],
  caller_functions: List<Size> = [],  // The function of each caller, to lend to events.
  has_started: Bool = false,
  status: Status = :running,
}

// A thread's place in the queue. Of those that are ready together, the lower number goes first.
type Turn { ready_at: Time, thread: Size }

// Where and when a thread is running.
type Seat { core: Size, thread: Size, time: Time }

pub type Machine {
  pub readonly program: Program,
  pub readonly options: Options,
  pub memory: Memory,
  pub readonly now: Time,
  pub readonly event_count: Size,
  threads: List<Thread>,
  vacant: Heap<Size>,  // The numbers of threads that have ended.
  queue: Heap<Turn>,
  core_free_at: List<Time>,
}

pub fn Machine.new(
  take program: Program,
  take memory: Memory,
  options: Options = Options {},
) -> Machine {
  Machine {
    program,
    options,
    memory,
    now: 0,
    event_count: 0,
    threads: [],
    vacant: Heap(),
    queue: Heap(),
    core_free_at: List.filled(options.cores, 0),
  }
}

pub fn Machine.layout(self) -> Layout {
  Layout { functions: @program.names, cores: @options.cores }
}

pub type Values = List<Int> where it.size <= register_count

// Starts a thread and returns its number, which is the lowest that no running thread has.
pub fn Machine.spawn(edit self, name: Str, arguments: Values = []) -> ignorable Size
    fails LinkError {
  function = @program.names.find_where(each => each == name) else fail :unknown_function(name)
  var call = Call { function, next: @program.starts[function], registers: [0; register_count] }
  call.registers[..arguments.size].copy_from(arguments)

  thread = @vacant.pop((a, b) => a < b) else @threads.size
  if thread == @threads.size {
    @threads.push(Thread { call })
  } else {
    @threads[thread] = Thread { call }
  }

  @queue.push(Turn { ready_at: @now, thread }, goes_before)
  thread
}

// Describes the latest thread that had this number, if one did.
pub fn Machine.status(self, thread: Size) -> Status? { @threads.get(thread)?.status }

// Runs each time slice that starts before `time`. A slice isn't cut short, so running in several
// stages gives just the same events as running all at once.
pub fn Machine.run_until(edit self, time: Time, observe: fn(Event)) {
  while @queue.peek() is some(first) {
    core = @core_free_at.find_min_by(free_at => free_at) else panic("a machine has a core")
    var seat = Seat { core, thread: first.thread, time: max(first.ready_at, @core_free_at[core]) }
    if seat.time >= time { break }

    @queue.pop(goes_before)
    ready_at = @run_slice(edit seat, observe)
    @core_free_at[core] = seat.time
    if ready_at is some(later) {
      @queue.push(Turn { ready_at: later, thread: seat.thread }, goes_before)
    } else {
      @vacant.push(seat.thread, (a, b) => a < b)
    }
  }

  @now = max(@now, time)
}

fn goes_before(a: Turn, b: Turn) -> Bool { (a.ready_at, a.thread) < (b.ready_at, b.thread) }

// Returns when the thread can run again, or none if it has ended.
fn Machine.run_slice(edit self, edit seat: Seat, observe: fn(Event)) -> Time? {
  ready_at = @execute(edit seat, observe) catch crash {
    @threads[seat.thread].status = :crashed(crash)
    none
  }

  if ready_at is none {
    edit thread = @threads[seat.thread]
    thread.callers = []
    thread.caller_functions = []
    thread.announce(:thread_ended, seat, @memory, edit @event_count, observe)
  }

  ready_at
}

fn Machine.execute(edit self, edit seat: Seat, observe: fn(Event)) -> Time? fails Crash {
  edit thread = @threads[seat.thread]
  if not thread.has_started {
    thread.has_started = true
    thread.announce(:thread_started, seat, @memory, edit @event_count, observe)
    thread.announce(:entered, seat, @memory, edit @event_count, observe)
  }

  end = seat.time + @options.time_slice
  while seat.time < end {
    instruction = @program.code[thread.call.next]
    thread.call.next += 1
    if instruction is not (:work(_) | :sleep(_)) { seat.time = later(seat.time, 1) }

    match instruction {
      :set(to, value) => thread.call.registers[to] = thread.value(value)
      :compute(to, left, operator, right) => {
        answer = operator.apply(thread.value(left), thread.value(right)) else fail :bad_arithmetic
        thread.call.registers[to] = answer
      }
      :load(to, width, pointer) => {
        address = thread.value(pointer)
        thread.call.registers[to] = @memory.load(address, width) else fail :bad_address(address)
      }
      :store(width, pointer, value) => {
        address = thread.value(pointer)
        if not @memory.store(address, thread.value(value), width) { fail :bad_address(address) }
      }
      :label(_) => panic("linked code has no labels")
      :jump(target) => thread.call.next = target
      :jump_if(test, target) => if thread.value(test) != 0 { thread.call.next = target }
      :call(_, function, arguments) => {
        if thread.callers.size + 1 >= @options.max_depth { fail :stack_overflow }
        thread.enter(function, @program.starts[function], arguments)
        thread.announce(:entered, seat, @memory, edit @event_count, observe)
      }
      :ret(operand) => {
        value = thread.value(operand)
        thread.announce(:returned(value), seat, @memory, edit @event_count, observe)
        thread.leave(value, @program)
        if thread.status is not :running { return none }
      }
      :work(cycles) => seat.time = later(seat.time, thread.value(cycles))
      :sleep(cycles) => return later(seat.time, thread.value(cycles))
    }
  }

  seat.time
}

fn later(time: Time, cycles: Int) -> Time fails Crash {
  if not (0 <= cycles <= end_of_time - time) { fail :bad_duration(cycles) }
  time + cycles
}

fn Thread.value(self, operand: Operand) -> Int {
  match operand {
    :r(register) => @call.registers[register]
    :n(number) => number
  }
}

fn Thread.enter(edit self, function: Size, start: Size, arguments: Arguments) {
  var callee = Call { function, next: start, registers: [0; register_count] }
  for register, argument in arguments { callee.registers[register] = @value(argument) }
  @caller_functions.push(@call.function)
  @callers.push(replace(edit @call, callee))
}

fn Thread.leave(edit self, value: Int, program: Program) {
  @call = @callers.pop() else {
    @status = :finished(value)
    return
  }

  @caller_functions.pop()
  :call(to, _, _) = program.code[@call.next - 1] else panic("a caller waits just after its call")
  @call.registers[to] = value
}

inline fn Thread.announce(
  self,
  kind: Kind,
  seat: Seat,
  memory: Memory,
  edit event_count: Size,
  observe: fn(Event),
) {
  observe(Event {
    kind,
    sequence: event_count,
    time: seat.time,
    core: seat.core,
    thread: seat.thread,
    function: @call.function,
    depth: @callers.size,
    callers: @caller_functions,
    registers: @call.registers,
    memory,
  })

  event_count += 1
}
