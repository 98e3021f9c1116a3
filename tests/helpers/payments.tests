// README.md's payments and probes, with a few more functions around them.

import probes { Limits, Probe, Reason, Table, Tracer, on_entry, on_return }
import probes/assembly { Function, link }
import probes/machine { Machine }
import probes/values { argument, elapsed }
import probes/words { Memory }
import ./rig { Rig }

const functions: List<Function> = [
  // pay(merchant, delay) takes 3 cycles more than its delay, and so does refund.
  Function { name: "pay", code: [:call(0, "bank", [:r(0), :r(1)])] },
  Function { name: "refund", code: [:call(0, "bank", [:r(0), :r(1)])] },
  Function { name: "bank", code: [:sleep(:r(1))] },
  Function { name: "work", code: [:work(:r(0))] },
  // Its payments begin at cycles 1, 105 and 209.
  Function { name: "serve", code: List.filled(3, :call(0, "pay", [:n(7), :n(100)])) },
]

// No thread has been started, and no probe is attached.
pub fn idle(limits: Limits = Limits {}) -> Rig {
  simulated = Machine(link(functions), Memory(0))
  Rig { tracer: Tracer(simulated.layout(), 1 << 20, limits), machine: simulated }
}

pub fn times() -> Probe {
  on_return("pay").by("merchant", argument(0)).histogram(elapsed())
}

pub fn slow() -> Probe {
  on_entry("bank").by("merchant", argument(0)).keep_if_slower("pay", 1000)
}

pub fn heading(shown: Table) -> Text { shown.text().lines()[0] }

// Each row's merchant and its longest time.
pub fn longest(shown: Table) -> List<(Int, Int?)> {
  shown.rows.map(row => (row.key[0], row.histogram?.max))
}

// The reason for each event that was dropped, in the order that reasons are printed.
pub fn drops(shown: Table) -> List<Reason> {
  Reason.all.flat_map(reason => List.filled(shown.ledger.dropped_for(reason), reason))
}
