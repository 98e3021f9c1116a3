// A small machine and a tracer for it, used as another package would use them.

import probes { Limits, Table, Tracer }
import probes/assembly { Function, link }
import probes/machine { Machine, Options }
import probes/words { Memory }

const functions: List<Function> = [
  // pay(merchant, cycles) looks the merchant up, works for that long, and returns the merchant.
  Function { name: "pay", code: [:call(2, "look_up", [:r(0)]), :work(:r(1)), :ret(:r(0))] },
  // This overwrites its argument.
  Function { name: "look_up", code: [:set(0, :n(-1))] },
  // nest(n) works for 100 cycles, and then calls nest(n - 1) unless n is 0.
  Function {
    name: "nest",
    code: [
      :work(:n(100)),
      :jump_if(:r(0), "more"),
      :ret(:n(0)),
      :label("more"),
      :compute(0, :r(0), :subtract, :n(1)),
      :call(0, "nest", [:r(0)]),
    ],
  },
  Function { name: "crash", code: [:call(0, "look_up", [:r(0)]), :load(0, :word, :n(0))] },
]

pub data Rig { machine: Machine, tracer: Tracer }

pub fn Rig.new(limits: Limits = Limits {}) -> Rig {
  simulated = Machine(link(functions), Memory(64), Options { cores: 2, time_slice: 50 })
  Rig { tracer: Tracer(simulated.layout(), 1 << 20, limits), machine: simulated }
}

pub fn Rig.run(edit self, cycles: Int = 1_000_000) {
  edit tracer = @tracer
  @machine.run_until(@machine.now + cycles, event => tracer.observe(event))
}

pub fn Rig.run_to(edit self, time: Int) { @run(time - @machine.now) }

// Starts a payment for each merchant and duration, and runs them all to their end.
pub fn Rig.pay(edit self, payments: [(Int, Int)]) {
  for (merchant, cycles) in payments { @machine.spawn("pay", [merchant, cycles]) }
  @run()
}

pub fn Rig.table(self, name: Str) -> Table {
  snapshot = @tracer.snapshot()
  snapshot.table(name) else panic("no table is named {name}")
}

// Each row as its key followed by its count.
pub fn Rig.counts(self, name: Str) -> List<List<Int>> {
  @table(name).rows.map(row => row.key + [row.count])
}
