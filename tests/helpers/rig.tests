// A machine and a tracer for it, used as another package would use them.

import probes { Limits, Table, Tracer }
import probes/machine { Machine }

pub data Rig { machine: Machine, tracer: Tracer }

pub fn Rig.new(
  take machine: Machine,
  limits: Limits = Limits {},
  allowance: Size = 1 << 20,
) -> Rig {
  Rig { tracer: Tracer(machine.layout(), allowance, limits), machine }
}

pub fn Rig.run(edit self, cycles: Int = 1_000_000) {
  edit tracer = @tracer
  @machine.run_until(@machine.now + cycles, event => tracer.observe(event))
}

pub fn Rig.run_to(edit self, time: Int) { @run(time - @machine.now) }

// Starts a thread in this function for each pair of arguments, and runs them all to their end.
pub fn Rig.run_each(edit self, function: Str, pairs: [(Int, Int)]) {
  for (first, second) in pairs { @machine.spawn(function, [first, second]) }
  @run()
}

pub fn Rig.table(self, name: Str) -> Table {
  snapshot = @tracer.snapshot()
  snapshot.table(name) else panic("no table is named {name}")
}

// Each row as its key followed by its count.
pub fn Rig.counts(self, name: Str) -> List<List<Int>> {
  @table(name).rows.map(row => row.key + [row.count])
}

// A ledger's counts, by name.
pub data Fates {
  matched: Int,
  counted: Int = 0,
  discarded: Int = 0,
  held: Int = 0,
  dropped: Int = 0,
}

pub fn Rig.fates(self, name: Str) -> Fates {
  ledger = @table(name).ledger
  Fates {
    matched: ledger.matched,
    counted: ledger.counted,
    discarded: ledger.discarded,
    held: ledger.held,
    dropped: ledger.dropped,
  }
}
