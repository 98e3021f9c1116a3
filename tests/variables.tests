import probes { Limits, Probe, Refusal, on_any_entry, on_entry, on_return }
import probes/values { argument, load, number, thread, variable, variable_or }
import ./helpers/billing { billing }
import ./helpers/payments { even_payments, serving }
import ./helpers/rig { Rig }

test "each thread has its own value, which lasts from one probe to the next" {
  var rig = billing()
  rig.tracer.attach("note", on_entry("bill").set("merchant", argument(0)))
  rig.tracer.attach(
    "done",
    on_return("bill").by("thread", thread()).by("merchant", variable("merchant")),
  )
  rig.run_each("bill", [(7, 300), (8, 200), (9, 100)])
  expect rig.counts("done") == [[0, 7, 1], [1, 8, 1], [2, 9, 1]]
  expect rig.table("note").rows.is_empty() and rig.table("note").ledger.counted == 3
}

test "probes fire in the order that they were attached, and a new thread starts afresh" {
  var rig = billing()
  rig.tracer.attach("before", on_entry("bill").by("calls", variable_or("calls", 0)))
  rig.tracer.attach("add", on_any_entry().set("calls", variable_or("calls", 0).plus(1)))
  rig.tracer.attach("after", on_entry("look_up").by("calls", variable_or("calls", 0)))
  for _ in 0..2 { rig.run_each("bill", [(7, 1)]) }
  expect rig.counts("before") == [[0, 2]] and rig.counts("after") == [[2, 2]]
}

test "a request that began before its variable could be set is reported" {
  var rig = billing()
  rig.machine.spawn("bill", [7, 500])
  rig.run(10)
  rig.tracer.attach("note", on_entry("bill").set("merchant", argument(0)))
  rig.tracer.attach("done", on_return("bill").by("merchant", variable("merchant")))
  rig.run_each("bill", [(8, 1)])
  expect rig.counts("done") == [[8, 1]]
  expect rig.table("done").ledger.dropped_for(:unset_variable) == 1
}

test "a failed change doesn't leave the old value to be counted" {
  var rig = billing()
  rig.tracer.attach("start", on_entry("bill").set("owner", number(5)))
  rig.tracer.attach("change", on_entry("look_up").set("owner", load(argument(0))))
  rig.tracer.attach("done", on_return("bill").by("owner", variable("owner")))
  rig.run_each("bill", [(4096, 1), (0, 1)])
  expect rig.counts("done") == [[0, 1]]
  expect rig.table("change").ledger.dropped_for(:bad_address) == 1
  expect rig.table("done").ledger.dropped_for(:lost_variable) == 1
}

test "a value isn't trusted after events were missed" {
  var rig = billing()
  rig.tracer.attach("note", on_entry("bill").set("merchant", argument(0)))
  rig.tracer.attach("done", on_return("bill").by("merchant", variable("merchant")))
  rig.run_each("bill", [(7, 1)])
  rig.machine.spawn("bill", [8, 500])
  rig.machine.run_until(rig.machine.now + 10, _ => {})
  rig.run()
  expect rig.counts("done") == [[7, 1]]
  expect rig.table("done").ledger.dropped_for(:lost_variable) == 1
}

test "a thread that starts after missed events has known values" {
  var rig = billing()
  rig.tracer.attach("calls", on_entry("bill").by("calls", variable_or("calls", 0)))
  rig.run_each("bill", [(7, 1)])
  rig.machine.spawn("bill", [7, 1])
  rig.machine.run_until(rig.machine.now + 100, _ => {})
  rig.run_each("bill", [(7, 1), (7, 1)])
  expect rig.counts("calls") == [[0, 3]]
}

test "a variable's room is free, and clean, once its probes are detached" {
  var rig = billing(Limits { variables: 1 })
  rig.tracer.attach("note", on_entry("bill").set("old", argument(0)))
  rig.machine.spawn("bill", [7, 500])
  rig.run(10)

  reader = on_return("bill").by("new", variable_or("new", 0))
  expect rig.tracer.attach("done", reader) fails Refusal.too_many_variables
  rig.tracer.detach("note")
  rig.tracer.attach("done", reader)
  rig.run()
  expect rig.counts("done") == [[0, 1]]
}

test "threads beyond the limit don't share variables" {
  var rig = billing(Limits { threads: 1 })
  rig.tracer.attach("note", on_entry("bill").set("merchant", argument(0)))
  rig.tracer.attach("done", on_return("bill").by("merchant", variable("merchant")))
  rig.run_each("bill", [(7, 1), (8, 1), (9, 1)])
  expect rig.counts("done") == [[7, 1]]
  expect rig.table(each("note", "done")).ledger.dropped_for(:too_many_threads) == 2
}

test "a probe can't both set a variable and have keys" {
  var rig = billing()
  probe = on_entry("bill").by("thread", thread()).set("x", thread())
  expect rig.tracer.attach("both", probe) fails Refusal.setter_has_no_table
}

const note: Probe = on_entry("pay").set("merchant", argument(0))

// Attaches "note" and then "reader", and runs into the first call of the bank.
fn noting_merchants(reader: Probe) -> Rig {
  var rig = serving(even_payments)
  rig.tracer.attach("note", note)
  rig.tracer.attach("reader", reader)
  rig.run(50)
  rig
}

// The reader's events that matched, were counted, and were dropped as unset.
fn readings(rig: Rig) -> (Int, Int, Int) {
  ledger = rig.table("reader").ledger
  (ledger.matched, ledger.counted, ledger.dropped_for(:unset_variable))
}

test "later payments aren't filed under the last merchant that a detached probe noted" {
  banks = on_entry("bank").by("merchant", variable("merchant"))

  // An event that's held when its setter is detached keeps the key that it had.
  var rig = noting_merchants(each(banks, banks.keep_if_slower("pay", 50)))
  rig.tracer.detach("note")
  rig.run()
  expect readings(rig) == (3, 1, 2) and rig.counts("reader") == [[7, 1]]
}

test "a variable has its initial value again once its setter is detached" {
  var rig = noting_merchants(on_entry("bank").by("merchant", variable_or("merchant", 0)))
  rig.tracer.detach("note")
  rig.run()
  expect readings(rig) == (3, 3, 0) and rig.counts("reader") == [[0, 2], [7, 1]]
}

test "a setter is swapped without a break by attaching the new one first" {
  var rig = noting_merchants(on_return("bank").by("merchant", variable("merchant")))
  rig.tracer.attach("new note", note)
  rig.tracer.detach("note")
  rig.run()
  expect readings(rig) == (3, 3, 0) and rig.counts("reader") == [[7, 1], [8, 1], [9, 1]]
}

test "attaching a setter again doesn't bring back its old values" {
  var rig = noting_merchants(on_return("bank").by("merchant", variable("merchant")))
  rig.tracer.detach("note")
  rig.tracer.attach("note", note)
  rig.run()
  expect readings(rig) == (3, 2, 1) and rig.counts("reader") == [[8, 1], [9, 1]]
}

test "detaching a setter unsets its variable even where it was lost, and no other variable" {
  var rig = serving(even_payments)
  rig.tracer.attach("note", on_entry("pay").set("merchant", load(0)))
  rig.tracer.attach("other", on_entry("serve").set("shift", number(5)))
  rig.tracer.attach(
    "reader",
    on_return("bank").by("merchant", variable_or("merchant", 0)).by("shift", variable("shift")),
  )
  rig.run(50)
  rig.tracer.detach("note")
  rig.run()
  expect rig.counts("reader") == [[0, 5, 3]]
}

test "a held event's condition doesn't read the value of a setter that was detached" {
  var rig = noting_merchants(on_entry("bank").keep_if("pay", variable("merchant").equals(7)))
  rig.tracer.detach("note")
  rig.run()
  expect readings(rig) == (3, 0, 3)
}
