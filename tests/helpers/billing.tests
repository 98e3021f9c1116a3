// A program that keeps two cores busy in short time slices. The payment service mostly sleeps.

import probes { Limits }
import probes/assembly { Function, link }
import probes/machine { Machine, Options }
import probes/words { Memory }
import ./rig { Rig }

const functions: List<Function> = [
  // bill(merchant, cycles) looks the merchant up, works for that long, and returns the merchant.
  Function { name: "bill", code: [:call(2, "look_up", [:r(0)]), :work(:r(1)), :ret(:r(0))] },
  // This overwrites its argument.
  Function { name: "look_up", code: [:set(0, :n(-1))] },
  // nest(n) works for 100 cycles, and then calls nest(n - 1) unless n is 0.
  Function {
    name: "nest",
    code: [
      :work(:n(100)),
      :jump_if(:r(0), "more"),
      :ret(:n(0)),
      :label("more"),
      :compute(0, :r(0), :subtract, :n(1)),
      :call(0, "nest", [:r(0)]),
    ],
  },
  Function { name: "crash", code: [:call(0, "look_up", [:r(0)]), :load(0, :word, :n(0))] },
]

// No thread has been started, and no probe is attached.
pub fn billing(limits: Limits = Limits {}) -> Rig {
  Rig(Machine(link(functions), Memory(64), Options { cores: 2, time_slice: 50 }), limits)
}
