// Lists of the slowest requests.

import probes {
  Limits, ListedEvent, ListedRequest, Probe, Refusal, Table, on_any_entry, on_any_return, on_entry,
  on_return,
}
import probes/values { argument, depth, elapsed, function, number, time, variable }
import ./helpers/payments { idle, listed_calls, serving, uneven_payments, unlisted_calls }
import ./helpers/rig { Rig }

// Attaches the probe as "slow", and runs to the end.
fn watch(take rig: Rig, probe: Probe) -> Table {
  rig.tracer.attach("slow", probe)
  rig.run()
  rig.table("slow")
}

// Each listed payment's merchant, start and cycles.
fn payments(shown: Table) -> List<(Int, Int, Int)> {
  shown.slowest.map(request => (request.events[0].key[0], Int(request.start), request.elapsed))
}

fn calls(request: ListedRequest) -> List<Text> {
  request.events.map(event => "{event.function} {event.depth}")
}

test "the slowest payments are listed with their calls, and the rest of the table is the same" {
  shown = watch(serving(uneven_payments), listed_calls())
  expect payments(shown) == [(8, 305, 5003), (10, 5413, 2003)]
  expect shown.slowest[0] == ListedRequest {
    thread: 0,
    start: 305,
    elapsed: 5003,
    events: [
      ListedEvent { after: 5002, depth: 1, function: "bank", key: [8], labels: ["8"], value: 5001 },
      ListedEvent { after: 5003, depth: 0, function: "pay", key: [8], labels: ["8"], value: 5003 },
    ],
    not_shown: 0,
  }

  expect watch(serving(uneven_payments), unlisted_calls()) == Table { ..shown, slowest: [] }
}

test "a request needs to meet every condition, and to have an event" {
  not_eight = listed_calls().keep_if("pay", argument(0).differs_from(8))
  expect payments(watch(serving(uneven_payments), not_eight)) == [(10, 5413, 2003), (7, 1, 303)]
  expect payments(watch(serving(uneven_payments), listed_calls().when(argument(0).equals(7))))
    == [(7, 1, 303)]

  // This can't be worked out for merchant 8.
  broken = listed_calls().keep_if("pay", number(9).divided_by(argument(0).minus(8)))
  expect payments(watch(serving(uneven_payments), broken)) == [(10, 5413, 2003), (7, 1, 303)]
}

test "of requests that took as long, the first to return keeps its place" {
  rig = serving([(7, 300), (8, 500), (9, 500), (10, 500)])
  expect payments(watch(rig, listed_calls())) == [(8, 305, 503), (9, 809, 503)]
}

test "neither held_words nor a full table keeps an event out of a list" {
  (held_words, counted, table_full, hold_full) = each((6, 1, 1, 3), (0, 0, 0, 5))
  var rig = idle(limits: Limits { held_words })
  rig.machine.spawn("retry")
  probe = on_entry("bank").by("time", time()).room_for(1).keep_if_slower("retry", 0)
  shown = watch(rig, probe.list_slowest(1, 3))
  expect shown.ledger.matched == 5 and shown.ledger.counted == counted
  expect shown.ledger.dropped_for(:table_full) == table_full
  expect shown.ledger.dropped_for(:hold_full) == hold_full

  expect shown.slowest.map(each => (each.start, each.elapsed, each.not_shown)) == [(0, 522, 2)]
  expect shown.slowest[0].events.map(event => event.after) == [2, 106, 210]
}

test "a recursive request is listed once, with only its own thread's events" {
  var rig = idle()
  for n in [1, 2] { rig.machine.spawn("relay", [n]) }
  listed = watch(rig, on_any_entry().keep_if_slower("relay", 0).list_slowest(5, 10)).slowest
  expect listed.map(request => (request.thread, request.not_shown)) == [(1, 0), (0, 0)]
  expect calls(listed[0]) == ["relay 0", "relay 1", "relay 2", "bank 3"]
  expect calls(listed[1]) == ["relay 0", "relay 1", "bank 2"]
}

fn dividing_by_depth() -> Probe {
  key = number(1).divided_by(depth().minus(2))
  on_any_return().by("key", key).keep_if_slower("pay", 200).list_slowest(1, 10)
}

test "a dropped event is counted as not shown" {
  shown = watch(serving(uneven_payments), dividing_by_depth())
  expect shown.ledger.dropped_for(:bad_arithmetic) == 4
  expect payments(shown) == [(-1, 305, 5003)] and shown.slowest[0].not_shown == 1
  expect shown.slowest[0].events == [
    ListedEvent { after: 5003, depth: 0, function: "pay", key: [-1], labels: ["-1"], value: none },
  ]
}

test "a request that began before the probe isn't listed, even if it's counted" {
  var rig = serving(uneven_payments)
  rig.tracer.attach("times", on_return("pay").histogram(elapsed()))
  rig.run(1000)
  shown = watch(rig, listed_calls())
  expect shown.row([8])?.count == 1 and payments(shown) == [(10, 5413, 2003)]
}

test "nor is an inner call of such a request" {
  var rig = idle()
  if each(true, false) {
    rig.tracer.attach("times", on_return("relay").histogram(elapsed()))
  }

  // The thread's first time slice ends a third of the way down.
  rig.machine.spawn("relay", [1000])
  rig.run(1)
  expect watch(rig, on_any_entry().keep_if_slower("relay", 0).list_slowest(5, 10)).slowest
    .is_empty()
}

test "a request that's still running isn't listed" {
  var rig = serving(uneven_payments)
  rig.tracer.attach("slow", listed_calls())
  rig.run(1000)
  expect payments(rig.table("slow")) == [(7, 1, 303)]
  expect payments(rig.tracer.detach("slow")) == [(7, 1, 303)]
}

test "a request with a gap in it isn't listed" {
  var rig = serving(uneven_payments)
  rig.tracer.attach("slow", listed_calls())
  rig.run(5400)
  rig.machine.run_until(5500, _ => {})
  rig.run()
  expect payments(rig.table("slow")) == [(8, 305, 5003), (7, 1, 303)]
}

test "a request is judged after every probe on its return, as its held events are" {
  var rig = serving(uneven_payments)
  probe = on_entry("bank").by("call", function()).keep_if("pay", variable("merchant").equals(9))
  rig.tracer.attach("slow", probe.list_slowest(4, 1))
  rig.tracer.attach("note", on_return("pay").set("merchant", argument(0)))
  rig.run()
  expect rig.table("slow").slowest.map(each => (each.start, each.events[0].labels[0]))
    == [(5309, "bank")]
}

test "a list's room is set aside by attach, and given back by detach" {
  var rig = serving(uneven_payments)
  used = rig.tracer.allowance.used
  huge = each(
    unlisted_calls().list_slowest(1_000_000, 1000),
    unlisted_calls().list_slowest(0xffff_ffff, 0xffff_ffff),
  )
  expect rig.tracer.attach("slow", huge) fails Refusal.over_allowance(_, _)
  expect rig.tracer.allowance.used == used

  rig.tracer.attach("slow", listed_calls())
  rig.run()
  rig.tracer.detach("slow")
  expect rig.tracer.allowance.used == used
}

test "a list costs what README.md says" {
  var with_list = idle(), without = idle()
  with_list.tracer.attach("slow", unlisted_calls().room_for(4).list_slowest(10, 100))
  without.tracer.attach("slow", unlisted_calls().room_for(4))
  expect with_list.tracer.allowance.used - without.tracer.allowance.used == 258_960
}

test "a list needs a condition for keeping, and a probe may have only one" {
  (probe, message) = each(
    (on_entry("bank").list_slowest(1, 1), "needs keep_if or keep_if_slower"),
    (on_entry("bank").set("x", time()).list_slowest(1, 1), "needs keep_if or keep_if_slower"),
    (listed_calls().list_slowest(2, 10), "only one list"),
  )

  var rig = serving(uneven_payments)
  used = rig.tracer.allowance.used
  expect rig.tracer.attach("slow", probe) fails Refusal(refusal)
    and refusal.text().contains(message)
  expect rig.tracer.allowance.used == used
  expect rig.tracer.attach("slow", listed_calls()) succeeds
}

test "listed requests print after the rows" {
  printed = watch(serving(uneven_payments), listed_calls()).text()
  expect printed == """
    slow: 9 matched = 6 counted + 2 discarded + 1 dropped
      dropped 1 that weren't inside a request that was seen to begin
      merchant  count   min  mean     p50     p99   max
      7             2   301   302   <=303   <=303   303
      8             2  5001  5002  <=5003  <=5003  5003
      10            2  2001  2002  <=2003  <=2003  2003
      slowest 1: 5003 cycles on thread 0, from cycle 305
        after  depth  call  merchant  value
         5002      1  bank  8          5001
         5003      0  pay   8          5003
      slowest 2: 2003 cycles on thread 0, from cycle 5413
        after  depth  call  merchant  value
         2002      1  bank  10         2001
         2003      0  pay   10         2003

    """
  expect watch(serving(uneven_payments), unlisted_calls()).text().lines() == printed.lines()[..6]
}

test "a listed request says how many of its events aren't shown, even under no rows" {
  expect watch(serving(uneven_payments), dividing_by_depth()).text().ends_with("""
      slowest 1: 5003 cycles on thread 0, from cycle 305
        after  depth  call  key
         5003      0  pay   -1
        and 1 more event that isn't shown

    """)

  var rig = idle(limits: Limits { held_words: 0 })
  rig.machine.spawn("retry")
  expect watch(rig, on_entry("bank").keep_if_slower("retry", 0).list_slowest(1, 3)).text() == """
    slow: 5 matched = 0 counted + 5 dropped
      dropped 5 that didn't fit in Limits.held_words
      slowest 1: 522 cycles on thread 0, from cycle 0
        after  depth  call
            2      1  bank
          106      1  bank
          210      1  bank
        and 2 more events that aren't shown

    """
}
