// What a machine tells whoever is watching it. Another simulator can make these too.

pub module

import ./assembly { Registers }
import ./words { Memory }

pub type Count = Int where 1 <= it < 1 << 32

pub const end_of_time = 1 << 62

// Cycles since the machine started.
pub type Time = Int where 0 <= it <= end_of_time

// What an observer has to know of a machine. An event's function is a position in `functions`.
pub data Layout { functions: List<Text>, cores: Count }

pub type Kind =
  // This comes just before the entry of a thread's first function.
  | thread_started
  | entered
  | returned(Int)
  // The thread is gone, and its number may be used again. Calls that were open never return.
  | thread_ended

// The registers and the memory are only lent for reading, so an observer can't change them. Each
// thread's events come in order of time, but those of different threads may not.
pub data Event {
  kind: Kind,
  sequence: Size,  // How many events the machine had before this one.
  time: Time,
  core: Size,
  thread: Size,
  function: Size,
  depth: Size,  // How many calls are open around this one. It's 0 when a thread starts or ends.

  // The functions of those calls, outermost first. They show when a request began unseen, so an
  // event that gives fewer than its depth can't be held. Probes that hold nothing don't need them.
  callers: [Size] = [],

  registers: read Registers,
  memory: read Memory,
}
