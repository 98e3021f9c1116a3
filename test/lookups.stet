// Looks up each row of one large table in another, which has to take no more than a few seconds.

import probes { Table, Tracer, on_entry }
import probes/assembly { Function, link }
import probes/machine { Machine }
import probes/values { argument, depth }
import probes/words { Memory }
import ./helpers/checking { verify }

const merchants = 300_000
const time_limit = 5s

fn new_machine() -> Machine {
  Machine(link([Function { name: "pay", code: [] }]), Memory(0))
}

// Pays each merchant from `first` to `last` once.
fn pay(edit simulated: Machine, edit tracer: Tracer, first: Int, last: Int) {
  for merchant in first..=last {
    simulated.spawn("pay", [merchant])
    simulated.run_until(simulated.now + 10, event => tracer.observe(event))
  }
}

// How many of one table's keys have a row in another, and the sum of those counts.
fn look_up_each(wanted: Table, searched: Table) -> (Int, Int) {
  start = Clock.monotonic()
  var found = 0, total = 0
  for row in wanted.rows {
    verify(Clock.monotonic() - start < time_limit, "the time that the lookups took")
    other = searched.row(row.key) else continue
    verify(other.key == row.key, "the key of the row that was found")
    found += 1
    total += other.count
  }

  (found, total)
}

fn two_snapshots() {
  var simulated = new_machine()
  var tracer = Tracer(simulated.layout(), 64 << 20)
  tracer.attach("paid", on_entry("pay").by("merchant", argument(0)).room_for(merchants))
  pay(edit simulated, edit tracer, 1, merchants)
  earlier = tracer.snapshot().tables[0]
  pay(edit simulated, edit tracer, 1, merchants)
  later = tracer.snapshot().tables[0]

  verify(look_up_each(later, earlier) == (merchants, merchants), "each merchant's one payment")
  absent: List<List<Int>> = [[merchants + 1], [], [1, 1]]
  verify(absent.all(key => earlier.row(key) is none), "the keys that have no row")
}

// The keys have two parts, the counts run from 1 to 1,001, and half of each table's keys aren't in
// the other.
fn two_intervals() {
  var simulated = new_machine()
  var tracer = Tracer(simulated.layout(), 64 << 20)
  probe = on_entry("pay").by("depth", depth()).by("account", argument(0).times(-4096))
  tracer.attach("paid", probe.room_for(merchants))
  pay(edit simulated, edit tracer, 1, merchants)
  for last in 1..=1000 { pay(edit simulated, edit tracer, 1, last) }
  earlier = tracer.restart("paid")
  half = merchants / 2
  pay(edit simulated, edit tracer, half + 1, half + merchants)
  later = tracer.detach("paid")

  verify(look_up_each(later, earlier) == (half, half), "the rows of a table from restart")
  verify(look_up_each(earlier, later) == (half, half), "the rows of a table from detach")
}

fn main() {
  two_snapshots()
  two_intervals()
}
