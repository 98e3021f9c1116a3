// What it means to give a probe the same part more than once.

import probes { Probe, Refusal, on_entry, on_return }
import probes/values { argument, elapsed, number, variable }
import ./helpers/payments { Payment, idle }
import ./helpers/rig { Fates, Rig }

// These take 103, 5003 and 5003 cycles.
const three_payments: List<Payment> = [(7, 100), (7, 5000), (8, 5000)]

fn by_merchant() -> Probe { on_entry("bank").by("merchant", argument(0)) }

// Runs the payments under a probe named "p".
fn watched_by(probe: Probe) -> Rig {
  var rig = idle()
  rig.tracer.attach("p", probe)
  rig.run_each("pay", three_payments)
  rig
}

// Expects a refusal that leaves the memory and the name free, and returns its message.
fn refusal_of(probe: Probe) -> Text {
  var rig = idle(), message = ""
  used = rig.tracer.allowance.used
  rig.tracer.attach("p", probe) catch refusal { message = "{refusal}" }
  expect message != "" and rig.tracer.allowance.used == used
  expect rig.tracer.attach("p", by_merchant()) succeeds
  message
}

test "an event is kept only if its request meets every condition, in either order" {
  is_seven = argument(0).equals(7)
  rig = watched_by(
    each(
      by_merchant().keep_if_slower("pay", 1000).keep_if("pay", is_seven),
      by_merchant().keep_if("pay", is_seven).keep_if_slower("pay", 1000),
    )
  )

  expect rig.fates("p") == Fates { matched: 3, counted: 1, discarded: 2 }
  expect rig.counts("p") == [[7, 1]]
}

test "a condition for keeping guards those after it, and not those before" {
  is_safe = argument(0).differs_from(8)
  division = number(1).divided_by(number(8).minus(argument(0))).equals(1)

  guarded = watched_by(by_merchant().keep_if("pay", is_safe).keep_if("pay", division))
  expect guarded.fates("p") == Fates { matched: 3, counted: 2, discarded: 1 }
  expect guarded.counts("p") == [[7, 2]]

  unguarded = watched_by(by_merchant().keep_if("pay", division).keep_if("pay", is_safe))
  expect unguarded.fates("p") == Fates { matched: 3, counted: 2, dropped: 1 }
  expect unguarded.counts("p") == [[7, 2]]
  expect unguarded.table("p").ledger.dropped_for(:bad_arithmetic) == 1
}

test "conditions that name different requests are refused" {
  probe = by_merchant().keep_if_slower("pay", 1000).keep_if_slower("bank", 1000)
  expect refusal_of(probe).contains("different requests, pay and bank")
}

// Each of these conditions takes 3 steps.
fn slow_conditions(count: Int) -> Probe {
  var probe = by_merchant()
  for _ in 0..count { probe = probe.keep_if_slower("pay", 1000) }
  probe
}

test "the conditions for keeping share 256 steps" {
  var rig = idle()
  expect rig.tracer.attach("p", slow_conditions(each(86, 300))) fails Refusal.too_long

  // A last condition of 4 steps makes exactly 256.
  longest = watched_by(slow_conditions(84).keep_if("pay", argument(0).plus(1).equals(8)))
  expect longest.fates("p") == Fates { matched: 3, counted: 1, discarded: 2 }
}

test "two variables take a probe each" {
  both = on_entry("pay").set("merchant", argument(0)).set("delay", argument(1))
  expect refusal_of(both).contains("use a probe for each")

  var rig = idle()
  rig.tracer.attach("merchant", on_entry("pay").set("merchant", argument(0)))
  rig.tracer.attach("delay", on_entry("pay").set("delay", argument(1)))
  reader = on_entry("bank").by("merchant", variable("merchant")).by("delay", variable("delay"))
  rig.tracer.attach("p", reader)
  rig.run_each("pay", three_payments)
  expect rig.counts("p") == [[7, 100, 1], [7, 5000, 1], [8, 5000, 1]]
}

test "two histograms, or a histogram and a variable, are refused in any order" {
  // With a key too, the message is still the one that says what to do.
  start = each(on_return("pay"), on_return("pay").by("merchant", argument(0)))
  probe = each(
    start.histogram(elapsed()).histogram(argument(0)),
    start.histogram(elapsed()).set("merchant", argument(0)),
    start.set("merchant", argument(0)).histogram(elapsed()),
  )

  expect refusal_of(probe).contains("use a probe for each")
}

test "the last room that's given is the one that counts" {
  grown = watched_by(by_merchant().room_for(1).room_for(2))
  expect grown.fates("p") == Fates { matched: 3, counted: 3 }
  expect grown.counts("p") == [[7, 2], [8, 1]]

  shrunk = watched_by(by_merchant().room_for(2).room_for(1))
  expect shrunk.fates("p") == Fates { matched: 3, counted: 2, dropped: 1 }
  expect shrunk.counts("p") == [[7, 2]]
}
