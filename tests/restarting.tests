// Starting a probe's totals afresh.

import probes { Bucket, Probe, Refusal, Table, on_entry, on_return }
import probes/values { argument, elapsed, variable }
import ./helpers/payments { listed_calls, serving, times, uneven_payments }
import ./helpers/rig { Rig }
import ./helpers/tables { heading, longest }

// The uneven payments are about to be served, with this probe attached.
fn probed_by(name: Str, probe: Probe, allowance: Size = 1 << 20) -> Rig {
  var rig = serving(uneven_payments, allowance: allowance)
  rig.tracer.attach(name, probe)
  rig
}

fn listed_merchants(shown: Table) -> List<Int> {
  shown.slowest.map(request => request.events[0].key[0])
}

test "a restart returns the table so far and starts another, even with no room to spare" {
  used = probed_by("times", times()).tracer.allowance.used
  var rig = probed_by("times", times(), each(1 << 20, used))
  rig.run_to(1000)
  before = rig.table("times")
  expect rig.tracer.restart("times") == before
  expect heading(before) == "times: 1 matched = 1 counted" and longest(before) == [(7, 303)]
  expect rig.tracer.allowance.used == used

  expect rig.table("times").text() == "times: 0 matched = 0 counted\n"
  expect rig.tracer.restart("times").text() == "times: 0 matched = 0 counted\n"

  rig.run()
  last = rig.table("times")
  expect heading(last) == "times: 3 matched = 3 counted"
  expect longest(last) == [(8, 5003), (9, 103), (10, 2003)]
  expect rig.tracer.allowance.used == used and rig.tracer.detach("times") == last
}

test "a histogram and the counts by core start again" {
  var rig = probed_by("all", on_return("pay").histogram(elapsed()))
  rig.run_to(5400)
  first = rig.tracer.restart("all").rows[0]
  expect first.count == 2 and first.count_by_core == [0, 1, 1, 0]
  expect first.histogram.map(each => (each.min, each.max, each.sum)) == (303, 5003, 5306)

  rig.run()
  last = rig.table("all").rows[0]
  histogram = try last.histogram
  expect last.count == 2 and last.count_by_core == [1, 0, 0, 1]
  expect histogram.min == 103 and histogram.max == 2003 and histogram.sum == 2106
  expect histogram.buckets.first() == Bucket { low: 64, high: 127, count: 1 }
  expect histogram.buckets.last() == Bucket { low: 1024, high: 2047, count: 1 }
}

test "a full table's room goes to the keys that come next" {
  var rig = probed_by("times", times().room_for(1))
  rig.run_to(5400)
  first = rig.tracer.restart("times")
  expect heading(first) == "times: 2 matched = 1 counted + 1 dropped"
  expect first.ledger.dropped_for(:table_full) == 1 and longest(first) == [(7, 303)]

  rig.run()
  expect rig.table("times").ledger == first.ledger and longest(rig.table("times")) == [(9, 103)]
}

test "a setter keeps its place, and its variable keeps its values" {
  var rig = probed_by("note", on_entry("pay").set("merchant", argument(0)))
  rig.tracer.attach("banks", on_return("bank").by("merchant", variable("merchant")))
  rig.run_to(1000)
  expect heading(rig.tracer.restart("note")) == "note: 2 matched = 2 counted"

  rig.run()
  expect rig.tracer.snapshot().tables.map(heading)
    == ["note: 2 matched = 2 counted", "banks: 4 matched = 4 counted"]
  expect rig.counts("banks") == [[7, 1], [8, 1], [9, 1], [10, 1]]
}

test "a list fills again from the requests that return afterwards" {
  var rig = probed_by("slow", listed_calls())
  rig.run_to(5400)
  first = rig.tracer.restart("slow")
  expect heading(first) == "slow: 4 matched = 4 counted" and listed_merchants(first) == [8, 7]

  rig.run()
  last = rig.table("slow")
  expect heading(last) == "slow: 5 matched = 2 counted + 2 discarded + 1 dropped"
  expect last.ledger.dropped_for(:no_request) == 1 and listed_merchants(last) == [10]
}

test "only the restarted probe's missed events start again" {
  var rig = probed_by("first", on_entry("bank"))
  rig.tracer.attach("second", on_entry("bank"))
  rig.run_to(1000)
  rig.machine.run_until(5400, _ => {})
  rig.run_to(5500)
  first = rig.tracer.restart("first")
  expect first.ledger.counted == 3 and first.missed_events == 4

  rig.run()
  expect rig.table("first").ledger.matched == 0 and rig.table("first").missed_events == 0
  expect rig.table("second").ledger.counted == 3 and rig.table("second").missed_events == 4
  expect rig.tracer.snapshot().missed_events == 4
}

test "a gap that's going on at a restart goes to the next table" {
  var rig = probed_by("calls", on_entry("bank"))
  rig.run_to(1000)
  rig.machine.run_until(5400, _ => {})
  expect rig.tracer.restart("calls").missed_events == 0
  rig.run()
  expect rig.table("calls").missed_events == 4
}

test "restarting a probe that isn't attached changes nothing" {
  used = probed_by("times", times()).tracer.allowance.used
  var rig = probed_by("times", times(), used)
  rig.run_to(1000)
  before = rig.tracer.snapshot()
  expect rig.tracer.restart("other") fails Refusal.unknown_probe("other")
  expect rig.tracer.snapshot() == before and rig.tracer.allowance.used == used
}

// At cycle 1,000, merchant 7's call of the bank has been counted, and merchant 8's is held.
fn in_a_stall(cycles: Int) -> Rig {
  banks = on_entry("bank").by("merchant", argument(0)).when(argument(0).below(9))
  var rig = probed_by("banks", banks.keep_if_slower("pay", cycles).list_slowest(2, 10))
  rig.run_to(1000)
  rig
}

test "a held event stays held through restarts, and its request is counted and listed whole" {
  var rig = in_a_stall(200)
  before = rig.table("banks")
  expect rig.tracer.restart("banks") == before
  expect heading(before) == "banks: 2 matched = 1 counted + 1 held"
  expect rig.tracer.restart("banks").text() == "banks: 1 matched = 0 counted + 1 held\n"

  rig.run()
  expect rig.table("banks").text() == """
    banks: 1 matched = 1 counted
      merchant  count
      8             1
      slowest 1: 5003 cycles on thread 0, from cycle 305
        after  depth  call  merchant
            1      1  bank  8

    """
}

test "an event that's held through a restart can still be discarded or cut off" {
  var rig = in_a_stall(9000)
  rig.tracer.restart("banks")
  var detached = copy rig
  expect detached.tracer.detach("banks").ledger.dropped_for(:never_judged) == 1

  rig.run()
  expect rig.table("banks").text() == "banks: 1 matched = 0 counted + 1 discarded\n"
}
