// Looks up each row of one large table in another, which has to take no more than a few seconds.

import probes { Table, Tracer, on_entry }
import probes/assembly { Function, link }
import probes/machine { Machine }
import probes/values { argument }
import probes/words { Memory }

const merchants = 300_000
const time_limit = 5s

data Wrong { what: Text }

fn verify(is_right: Bool, what: Str) {
  if not is_right { fail Wrong { what } }
}

fn new_machine() -> Machine {
  Machine(link([Function { name: "pay", code: [] }]), Memory(0))
}

// Pays each merchant from `first` to `last` once.
fn pay(edit simulated: Machine, edit tracer: Tracer, first: Int, last: Int) {
  for merchant in first..=last {
    simulated.spawn("pay", [merchant])
    simulated.run_until(simulated.now + 10, event => tracer.observe(event))
  }
}

// How many of the later table's keys have a row in the earlier one, and the sum of those counts.
fn look_up_each(later: Table, earlier: Table) -> (Int, Int) {
  start = Clock.monotonic()
  var found = 0, total = 0
  for row in later.rows {
    verify(Clock.monotonic() - start < time_limit, "the time that the lookups took")
    before = earlier.row(row.key) else continue
    verify(before.key == row.key, "the key of the row that was found")
    found += 1
    total += before.count
  }

  (found, total)
}

fn two_snapshots() {
  var simulated = new_machine()
  var tracer = Tracer(simulated.layout(), 64 << 20)
  tracer.attach("paid", on_entry("pay").by("merchant", argument(0)).room_for(merchants))
  pay(edit simulated, edit tracer, 1, merchants)
  earlier = tracer.snapshot().tables[0]
  pay(edit simulated, edit tracer, 1, merchants)
  later = tracer.snapshot().tables[0]

  verify(look_up_each(later, earlier) == (merchants, merchants), "each merchant's one payment")
  absent: List<List<Int>> = [[merchants + 1], [], [1, 1]]
  verify(absent.all(key => earlier.row(key) is none), "the keys that have no row")
}

fn main() { two_snapshots() }
