// README.md's payment service and its probes, with a few more functions around them.

import probes { Limits, Probe, on_any_return, on_entry, on_return }
import probes/assembly { Function, Instruction, link }
import probes/machine { Machine }
import probes/values { argument, elapsed }
import probes/words { Memory }
import ./rig { Rig }

const functions: List<Function> = [
  // pay(merchant, delay) takes 3 cycles more than its delay, and so does refund.
  Function { name: "pay", code: [:call(0, "bank", [:r(0), :r(1)])] },
  Function { name: "refund", code: [:call(0, "bank", [:r(0), :r(1)])] },
  Function { name: "bank", code: [:sleep(:r(1))] },
  Function { name: "work", code: [:work(:r(0))] },
  // retry() calls the bank five times.
  Function {
    name: "retry",
    code: [
      :set(1, :n(5)),
      :label("again"),
      :call(0, "bank", [:n(7), :n(100)]),
      :compute(1, :r(1), :subtract, :n(1)),
      :jump_if(:r(1), "again"),
    ],
  },
  // relay(n) calls relay(n - 1), or the bank if n is 0.
  Function {
    name: "relay",
    code: [
      :jump_if(:r(0), "more"),
      :call(0, "bank", [:n(7), :n(100)]),
      :ret(:n(0)),
      :label("more"),
      :compute(0, :r(0), :subtract, :n(1)),
      :call(0, "relay", [:r(0)]),
    ],
  },
]

// A merchant, and how long its bank takes to answer.
pub type Payment = (Int, Int)

// When they're served, these begin at cycles 1, 105 and 209.
pub const even_payments: List<Payment> = [(7, 100), (8, 100), (9, 100)]

// These begin at cycles 1, 305, 5,309 and 5,413.
pub const uneven_payments: List<Payment> = [(7, 300), (8, 5000), (9, 100), (10, 2000)]

// These are all for one merchant, and begin every 104 cycles from cycle 1.
pub fn same_payments(count: Size) -> List<Payment> { List.filled(count, (7, 100)) }

// No thread has been started, and no probe is attached.
pub fn idle(limits: Limits = Limits {}) -> Rig {
  Rig(Machine(link(functions), Memory(1024)), limits)
}

// No thread has been started. The machine also has serve(), which makes these payments in turn.
pub fn with_server(payments: [Payment]) -> Machine {
  code: List<Instruction<Text>> =
    payments.map(((merchant, delay)) => :call(0, "pay", [:n(merchant), :n(delay)]))
  Machine(link(functions + [Function { name: "serve", code }]), Memory(1024))
}

// One thread is about to run serve(), and no probe is attached.
pub fn serving(payments: [Payment], limits: Limits = Limits {}, allowance: Size = 1 << 20) -> Rig {
  var rig = Rig(with_server(payments), limits, allowance)
  rig.machine.spawn("serve")
  rig
}

pub fn times() -> Probe {
  on_return("pay").by("merchant", argument(0)).histogram(elapsed())
}

pub fn slow() -> Probe {
  on_entry("bank").by("merchant", argument(0)).keep_if_slower("pay", 1000)
}

// Times every call in the payments that take over 200 cycles.
pub fn unlisted_calls() -> Probe {
  on_any_return().by("merchant", argument(0)).histogram(elapsed()).keep_if_slower("pay", 200)
}

pub fn listed_calls() -> Probe { unlisted_calls().list_slowest(2, 10) }
