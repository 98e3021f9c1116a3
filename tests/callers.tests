// Another simulator may leave out an event's callers, or give only some of them.

import probes { Limits, Reason, Table, Tracer, on_entry }
import probes/events { Event, Kind, Layout, Time }
import probes/words { Memory }

const pay = 0
const bank = 1

data Step { kind: Kind, function: Size, time: Time, depth: Size }

// A recursive payment began unseen, and takes 5,000 cycles. Its inner call takes 30.
const begun_unseen: List<Step> = [
  Step { kind: :entered, function: pay, time: 10, depth: 1 },
  Step { kind: :entered, function: bank, time: 20, depth: 2 },
  Step { kind: :returned(0), function: bank, time: 30, depth: 2 },
  Step { kind: :returned(0), function: pay, time: 40, depth: 1 },
  Step { kind: :returned(0), function: pay, time: 5000, depth: 0 },
]

const seen_whole: List<Step> = [
  Step { kind: :entered, function: pay, time: 0, depth: 0 },
  Step { kind: :entered, function: bank, time: 20, depth: 1 },
  Step { kind: :returned(0), function: bank, time: 30, depth: 1 },
  Step { kind: :returned(0), function: pay, time: 5000, depth: 0 },
]

// Returns the table of the bank calls in slow payments. Each event gives at most this many of its
// callers, which are all `pay`.
fn slow_calls(steps: [Step], most_callers: Size, limits: Limits = Limits {}) -> Table {
  var tracer = Tracer(Layout { functions: ["pay", "bank"], cores: 1 }, 1 << 20, limits)
  tracer.attach("slow", on_entry("bank").keep_if_slower("pay", 1000))
  tracer.attach("calls", on_entry("bank"))
  (registers, memory) = ([0; 8], Memory(0))
  for sequence, step in steps {
    callers = List.filled(min(step.depth, most_callers), Size(pay))
    tracer.observe(Event {
      kind: step.kind,
      sequence,
      time: step.time,
      core: 0,
      thread: 0,
      function: step.function,
      depth: step.depth,
      callers,
      registers,
      memory,
    })
  }

  // A probe that holds nothing needs no callers.
  expect tracer.detach("calls").ledger.counted == 1
  tracer.detach("slow")
}

// Why the table's only event was dropped, if it was.
fn reason_in(slow: Table) -> Reason? {
  expect slow.ledger.matched == 1
  Reason.all.first_where(reason => slow.ledger.dropped_for(reason) == 1)
}

test "a slow request isn't judged by an inner call when a simulator gives no callers" {
  expect slow_calls(begun_unseen, 0).text() == """
    slow: 1 matched = 0 counted + 1 dropped
      dropped 1 that didn't come with all their callers

    """
  expect reason_in(slow_calls(begun_unseen, 2)) == :no_request
}

test "a request that was seen whole needs its events' callers too" {
  expect slow_calls(seen_whole, 1).ledger.counted == 1
  expect reason_in(slow_calls(seen_whole, 0)) == :no_callers
}

test "the other reasons for not holding an event come before no_callers, except hold_full" {
  expect reason_in(slow_calls(seen_whole[1..], 0)) == :no_request
  expect reason_in(slow_calls(begun_unseen, 1)) == :no_request
  expect reason_in(slow_calls(seen_whole, 0, Limits { threads: 0 })) == :too_many_threads
  expect reason_in(slow_calls(seen_whole, 0, Limits { open_calls: 0 })) == :too_many_calls
  expect reason_in(slow_calls(seen_whole, 0, Limits { held_words: 0 })) == :no_callers
}
