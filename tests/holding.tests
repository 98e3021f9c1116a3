import probes { Limits, Refusal, on_any_entry, on_entry, on_return }
import probes/values { argument, elapsed, load, return_value }
import ./helpers/billing { billing }
import ./helpers/rig { Fates, Rig }

// A bill takes 4 cycles more than its work.
fn holding_look_ups(limits: Limits = Limits {}) -> Rig {
  var rig = billing(limits)
  probe = on_entry("look_up").by("merchant", argument(0))
  rig.tracer.attach("slow", probe.keep_if_slower("bill", 104))
  rig
}

test "an event is kept only if its request turns out slow" {
  var rig = holding_look_ups()
  for bill in [(7, 99), (8, 100), (9, 101), (9, 5000)] { rig.run_each("bill", [bill]) }
  expect rig.counts("slow") == [[9, 2]]
  expect rig.fates("slow") == Fates { matched: 4, counted: 2, discarded: 2 }
}

test "an event isn't in the table while it's held" {
  var rig = holding_look_ups()
  rig.machine.spawn("bill", [7, 5000])
  rig.run(1000)
  expect rig.counts("slow").is_empty()
  expect rig.fates("slow") == Fates { matched: 1, held: 1 }
  rig.run()
  expect rig.fates("slow") == Fates { matched: 1, counted: 1 }
}

test "the fast inner calls of a slow recursive request are kept" {
  var rig = billing()
  rig.tracer.attach("slow", on_return("nest").by("cycles", elapsed()).keep_if_slower("nest", 300))
  for n in [1, 2] { rig.machine.spawn("nest", [n]) }
  rig.run()
  expect rig.counts("slow") == [[102, 1], [206, 1], [310, 1]]
  expect rig.fates("slow") == Fates { matched: 5, counted: 3, discarded: 2 }
}

test "probes with different requests and conditions don't disturb each other" {
  var rig = holding_look_ups()
  rig.tracer.attach("inner", on_entry("look_up").keep_if("look_up", argument(0).equals(7)))
  rig.tracer.attach("result", on_entry("look_up").keep_if("bill", return_value().equals(8)))
  rig.tracer.attach("broken", on_entry("look_up").keep_if("bill", load(0)))
  rig.run_each("bill", [(7, 1), (8, 1), (8, 1), (9, 5000)])
  expect rig.counts("slow") == [[9, 1]]
  expect rig.fates("inner") == Fates { matched: 4, counted: 1, discarded: 3 }
  expect rig.fates("result") == Fates { matched: 4, counted: 2, discarded: 2 }
  expect rig.table("broken").ledger.dropped_for(:bad_address) == 4
}

test "an event outside any request is reported" {
  var rig = holding_look_ups()
  rig.machine.spawn("look_up", [7])
  rig.run()
  expect rig.table("slow").ledger.dropped_for(:no_request) == 1
}

test "an inner call isn't taken for a request whose beginning wasn't seen" {
  var rig = billing()
  rig.machine.spawn("nest", [2])
  if each(true, false) {
    rig.run(10)
  } else {
    rig.machine.run_until(10, _ => {})
  }

  // The request is nest(2), which takes 310 cycles. Inside it, nest(1) takes 206.
  rig.tracer.attach("slow", on_entry("nest").keep_if_slower("nest", 300))
  rig.tracer.attach("ones", on_entry("nest").keep_if("nest", argument(0).equals(1)))
  rig.run()
  name = each("slow", "ones")
  expect rig.fates(name) == Fates { matched: 2, dropped: 2 }
  expect rig.table(name).ledger.dropped_for(:no_request) == 2

  // The thread's next request is seen whole.
  rig.machine.spawn("nest", [2])
  rig.run()
  expect rig.fates("slow") == Fates { matched: 5, counted: 3, dropped: 2 }
  expect rig.fates("ones") == Fates { matched: 5, discarded: 3, dropped: 2 }
}

test "what a crashed request held is reported, and isn't left for the next thread" {
  var rig = billing()
  rig.tracer.attach("slow", on_entry("look_up").keep_if_slower("crash", 0))
  for _ in 0..2 {
    rig.machine.spawn("crash")
    rig.run()
  }

  expect rig.fates("slow") == Fates { matched: 2, dropped: 2 }
  expect rig.table("slow").ledger.dropped_for(:never_judged) == 2
}

test "a thread that fills its room takes none from the others" {
  var rig = billing(Limits { held_words: 6 })
  rig.tracer.attach("slow", on_any_entry().by("n", argument(0)).keep_if_slower("nest", 0))
  for n in [4, 1] { rig.machine.spawn("nest", [n]) }
  rig.run()
  expect rig.counts("slow") == [[0, 1], [1, 1], [3, 1], [4, 1]]
  expect rig.table("slow").ledger.dropped_for(:hold_full) == 3
}

test "detaching reports what was held, and later probes keep their own" {
  var rig = holding_look_ups()
  rig.tracer.attach("other", on_entry("bill").histogram(argument(1)).keep_if_slower("bill", 0))
  rig.machine.spawn("bill", [7, 5000])
  rig.run(1000)
  ledger = rig.tracer.detach("slow").ledger
  expect ledger.held == 0 and ledger.dropped_for(:never_judged) == 1
  rig.run()
  expect rig.table("other").rows[0].histogram?.sum == 5000
}

test "a hold needs a real function, and a table to go into" {
  var rig = billing()
  expect rig.tracer.attach(
    "a",
    on_entry("bill").keep_if_slower("blil", 1),
  ) fails Refusal.unknown_function("blil")
  setter = on_entry("bill").set("x", argument(0)).keep_if_slower("bill", 1)
  expect rig.tracer.attach("b", setter) fails Refusal.setter_has_no_table
}
