// Answers that could surprise a user, and that README.md warns of.

import probes { Reason, on_entry, on_return }
import probes/assembly { Function, link }
import probes/machine { Machine, Options }
import probes/values { argument, elapsed, number, variable, variable_or }
import probes/words { Memory }
import ./helpers/payments { idle, same_payments, serving, times, with_server }
import ./helpers/rig { Fates, Rig }
import ./helpers/tables { drops }

// raise() sets a flag after 900 cycles, and wait() spins until it's set.
const flag_functions: List<Function> = [
  Function { name: "raise", code: [:work(:n(900)), :store(:word, :n(4096), :n(1))] },
  Function {
    name: "wait",
    code: [
      :label("again"),
      :load(0, :word, :n(4096)),
      :compute(0, :r(0), :equal, :n(0)),
      :jump_if(:r(0), "again"),
    ],
  },
]

test "a thread sees another core's store early, unless the time slice is short" {
  (options, cycles) = each((Options {}, 4), (Options { time_slice: 1 }, 904))
  var rig = Rig(Machine(link(flag_functions), Memory(1024), options))
  rig.tracer.attach("waits", on_return("wait").histogram(elapsed()))
  rig.machine.spawn("raise")
  rig.machine.spawn("wait")
  rig.run()
  expect rig.counts("waits") == [[1]] and rig.table("waits").rows[0].histogram?.max == cycles
}

test "a request that crashes or hangs shows in a probe on its entry, and not on its return" {
  var rig = idle()
  rig.tracer.attach("returns", on_return("pay").keep_if_slower("pay", 0).list_slowest(3, 1))
  rig.tracer.attach("entries", on_entry("pay").keep_if_slower("pay", 0).list_slowest(3, 1))
  rig.run_each("pay", [(7, 100), (8, -1), (9, 2_000_000)])
  expect rig.fates("returns") == Fates { matched: 1, counted: 1 }
  expect rig.fates("entries") == Fates { matched: 3, counted: 1, held: 1, dropped: 1 }
  expect drops(rig.table("entries")) == [:never_judged]
  expect rig.table(each("returns", "entries")).slowest.map(request => request.elapsed) == [103]
}

test "a thread with a high number isn't timed, even when it's the only one left" {
  var rig = Rig(with_server(same_payments(3)))
  for _ in 0..32 { rig.machine.spawn("bank", [0, 0]) }
  rig.machine.spawn("serve")
  rig.run_to(50)
  for thread in 0..32 { expect rig.machine.status(thread) is some(:finished(_)) }

  rig.tracer.attach("times", times())
  rig.run()
  expect rig.fates("times") == Fates { matched: 3, dropped: 3 }
  expect drops(rig.table("times")) == List.filled(3, Reason.too_many_threads)
}

test "a counter stays lost after a gap" {
  var rig = serving(same_payments(5))
  rig.tracer.attach("counter", on_entry("pay").set("n", variable_or("n", 0).plus(1)))
  rig.run_to(50)
  rig.machine.run_until(150, _ => {})
  rig.run()
  expect rig.fates("counter") == Fates { matched: 4, counted: 1, dropped: 3 }
  expect drops(rig.table("counter")) == List.filled(3, Reason.lost_variable)
  expect rig.table("counter").missed_events == 4
}

test "a machine that's put back is counted again, with no events missed" {
  var rig = serving(same_payments(3))
  rig.tracer.attach("times", times())
  saved = copy rig.machine
  rig.run()
  rig.machine = saved
  rig.run()
  last = rig.table("times")
  expect rig.fates("times") == Fates { matched: 6, counted: 6 } and last.missed_events == 0
  expect last.rows.size == 1
    and last.rows[0].histogram.map(each => (each.min, each.max)) == (103, 103)
}

test "one probe can use up the room for another's held events" {
  var alone = serving(same_payments(300))
  alone.tracer.attach(
    "serves",
    on_return("serve").histogram(elapsed()).keep_if_slower("serve", 1000),
  )
  var crowded = copy alone
  alone.run()
  expect alone.fates("serves") == Fates { matched: 1, counted: 1 }

  crowded.tracer.attach("banks", on_entry("bank").keep_if_slower("serve", 1000))
  crowded.run()
  expect crowded.fates("serves") == Fates { matched: 1, dropped: 1 }
  expect drops(crowded.table("serves")) == [:hold_full]
  expect crowded.fates("banks") == Fates { matched: 300, counted: 256, dropped: 44 }
  expect drops(crowded.table("banks")) == List.filled(44, Reason.hold_full)
}

test "clearing a variable at a request's return defeats a condition for keeping that reads it" {
  var rig = idle()
  rig.tracer.attach("note", on_entry("pay").set("merchant", argument(0)))
  rig.tracer.attach("sevens", on_entry("bank").keep_if("pay", variable("merchant").equals(7)))
  var cleared = copy rig
  rig.run_each("pay", [(7, 100), (8, 100)])
  expect rig.fates("sevens") == Fates { matched: 2, counted: 1, discarded: 1 }

  cleared.tracer.attach("clear", on_return("pay").set("merchant", number(0)))
  cleared.run_each("pay", [(7, 100), (8, 100)])
  expect cleared.fates("sevens") == Fates { matched: 2, discarded: 2 }
}
