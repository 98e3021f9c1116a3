// Runs the built package at sizes that the other tests don't reach.

import probes { Limits, Refusal, Tracer, on_entry, on_return }
import probes/assembly { Function, link }
import probes/machine { Machine, Options }
import probes/values { argument, depth, elapsed, number, thread, variable_or }
import probes/words { Memory }
import ./helpers/checking { Wrong, verify }

const functions: List<Function> = [
  // repeat(n) calls leaf(n - 1), and so on down to leaf(0).
  Function {
    name: "repeat",
    code: [
      :label("next"),
      :compute(0, :r(0), :subtract, :n(1)),
      :call(1, "leaf", [:r(0)]),
      :jump_if(:r(0), "next"),
    ],
  },
  Function { name: "leaf", code: [] },
  // slower(n) calls wait(0), and so on up to wait(n - 1).
  Function {
    name: "slower",
    code: [
      :label("next"),
      :call(2, "wait", [:r(1)]),
      :compute(1, :r(1), :add, :n(1)),
      :compute(2, :r(1), :less, :r(0)),
      :jump_if(:r(2), "next"),
    ],
  },
  Function { name: "wait", code: [:work(:r(0))] },
  // nest(n) takes 4n + 2 cycles.
  Function {
    name: "nest",
    code: [
      :jump_if(:r(0), "more"),
      :ret(:n(0)),
      :label("more"),
      :compute(0, :r(0), :subtract, :n(1)),
      :call(0, "nest", [:r(0)]),
    ],
  },
]

fn more_keys_than_room() {
  var simulated = Machine(link(functions), Memory(0))
  var tracer = Tracer(simulated.layout(), 64 << 20)
  tracer.attach("keys", on_entry("leaf").by("n", argument(0)).room_for(1_000_000))
  for _ in 0..4 { simulated.spawn("repeat", [1_250_000]) }
  simulated.run_until(1 << 40, event => tracer.observe(event))

  keys = tracer.detach("keys")
  verify(keys.rows.size == 1_000_000 and keys.rows.all(row => row.count == 4), "a million rows")
  verify(keys.ledger.dropped_for(:table_full) == 1_000_000, "the keys that didn't fit")
}

fn deepest_recursion() {
  var simulated = Machine(link(functions), Memory(0))
  limits = Limits { threads: 1, open_calls: 10_000, held_words: 30_000 }
  var tracer = Tracer(simulated.layout(), 4 << 20, limits)
  error = elapsed().minus(argument(0).times(4).plus(2))
  tracer.attach("errors", on_return("nest").by("error", error).keep_if("nest", depth().equals(0)))
  simulated.spawn("nest", [9999])
  simulated.run_until(1 << 40, event => tracer.observe(event))
  verify(tracer.detach("errors").row([0])?.count == 10_000, "the time of every level")
}

fn many_threads() {
  var simulated = Machine(link(functions), Memory(0))
  limits = Limits { threads: 100_000, open_calls: 1, variables: 0, held_words: 0 }
  var tracer = Tracer(simulated.layout(), 64 << 20, limits)
  tracer.attach("times", on_return("repeat").histogram(elapsed()))
  for _ in 0..100_000 { simulated.spawn("repeat", [3]) }
  simulated.run_until(1 << 40, event => tracer.observe(event))
  verify(tracer.detach("times").ledger.counted == 100_000, "every thread")
}

fn setter_of_many_threads() {
  var simulated = Machine(link(functions), Memory(0), Options { cores: 4, time_slice: 10 })
  limits = Limits { threads: 100_000, open_calls: 0, variables: 1, held_words: 0 }
  var tracer = Tracer(simulated.layout(), 64 << 20, limits)
  tracer.attach("note", on_entry("repeat").set("n", argument(0)))
  tracer.attach("ends", on_return("repeat").by("n", variable_or("n", 0)))
  for _ in 0..100_000 { simulated.spawn("repeat", [20]) }

  // This gives every thread a time slice or two, which is too few for it to end.
  simulated.run_until(400_000, event => tracer.observe(event))
  verify(tracer.detach("note").ledger.counted == 100_000, "every thread's start")
  simulated.run_until(1 << 40, event => tracer.observe(event))
  verify(tracer.detach("ends").row([0])?.count == 100_000, "every thread's variable")
}

// Every thread's only room is taken by its call of `repeat`, until the first timer is detached.
fn timer_of_many_threads() {
  var simulated = Machine(link(functions), Memory(0), Options { cores: 4, time_slice: 10 })
  limits = Limits { threads: 100_000, open_calls: 1, variables: 0, held_words: 0 }
  var tracer = Tracer(simulated.layout(), 64 << 20, limits)
  tracer.attach("outer", on_return("repeat").histogram(elapsed()))
  for _ in 0..100_000 { simulated.spawn("repeat", [20]) }
  simulated.run_until(400_000, event => tracer.observe(event))
  verify(tracer.detach("outer").ledger.matched == 0, "that no thread has ended")

  tracer.attach("inner", on_return("leaf").by("n", argument(0)))
  simulated.run_until(1 << 40, event => tracer.observe(event))
  verify(tracer.detach("inner").row([0])?.count == 100_000, "every thread's last call")
}

// Every thread is in a call when the machine is put back, and only the time shows that it was.
fn many_threads_put_back() {
  var simulated = Machine(link(functions), Memory(0), Options { cores: 4, time_slice: 10 })
  limits = Limits { threads: 100_000, open_calls: 1, variables: 0, held_words: 0 }
  var tracer = Tracer(simulated.layout(), 64 << 20, limits), saved = copy simulated
  tracer.attach("times", on_return("repeat").histogram(elapsed()))
  simulated.run_until(10_000_000, _ => {})
  for _ in 0..100_000 {
    simulated.spawn("repeat", [20])
    saved.spawn("repeat", [20])
  }

  simulated.run_until(10_400_000, event => tracer.observe(event))
  saved.run_until(400_000, _ => {})
  verify(saved.event_count == simulated.event_count, "that the sequence runs on")
  saved.run_until(1 << 40, event => tracer.observe(event))
  verify(tracer.detach("times").ledger.dropped_for(:entry_not_seen) == 100_000, "every lost entry")
}

// There's only room for the outermost 32 calls, and none of them is a request.
fn deep_outside_a_request() {
  var simulated = Machine(link(functions), Memory(0))
  var tracer = Tracer(simulated.layout(), 1 << 20)
  tracer.attach("times", on_return("nest").histogram(elapsed()))
  tracer.attach("held", on_entry("nest").keep_if_slower("repeat", 0))
  simulated.spawn("nest", [9999])
  simulated.run_until(1 << 40, event => tracer.observe(event))
  verify(tracer.detach("held").ledger.dropped_for(:no_request) == 10_000, "every level's reason")
}

fn many_gaps_and_probes() {
  var simulated = Machine(link(functions), Memory(0))
  var tracer = Tracer(simulated.layout(), 64 << 20)
  for at in 0..1000 { tracer.attach("{at}", on_entry("nest")) }
  simulated.spawn("repeat", [1_000_000])
  simulated.run_until(1 << 40, event => if event.sequence % 2 == 1 { tracer.observe(event) })
  verify(tracer.snapshot().tables.all(each => each.missed_events == 1_000_001), "a million gaps")
}

// Each request is the slowest yet, so each one changes the list.
fn long_list() {
  var simulated = Machine(link(functions), Memory(0))
  var tracer = Tracer(simulated.layout(), 256 << 20)
  tracer.attach("waits", on_entry("wait").keep_if_slower("wait", 0).list_slowest(1_000_000, 1))
  simulated.spawn("slower", [2_000_000])
  simulated.run_until(1 << 50, event => tracer.observe(event))
  times = tracer.detach("waits").slowest.map(request => request.elapsed)
  verify(times == List.filled_by(1_000_000, at => 2_000_000 - at), "a million listed requests")
}

fn long_request() {
  var simulated = Machine(link(functions), Memory(0))
  var tracer = Tracer(simulated.layout(), 128 << 20, Limits { threads: 1 })
  leaves = on_entry("leaf").by("n", argument(0)).keep_if_slower("repeat", 0)
  tracer.attach("leaves", leaves.list_slowest(1, 1_000_000))
  simulated.spawn("repeat", [3_000_000])
  simulated.run_until(1 << 40, event => tracer.observe(event))
  last = tracer.detach("leaves")
  keys = last.slowest[0].events.map(event => event.key[0])
  verify(keys == List.filled_by(1_000_000, at => 2_999_999 - at), "a million events in order")
  verify(last.text().ends_with("and 2000000 more events that aren't shown\n"), "the other events")
}

fn list_from_many_threads() {
  var simulated = Machine(link(functions), Memory(0), Options { cores: 4, time_slice: 10 })
  limits = Limits { threads: 100_000, open_calls: 1, variables: 0, held_words: 0 }
  var tracer = Tracer(simulated.layout(), 128 << 20, limits)
  leaves = on_entry("leaf").by("thread", thread()).keep_if_slower("repeat", 0)
  tracer.attach("leaves", leaves.list_slowest(100_000, 4))
  for _ in 0..100_000 { simulated.spawn("repeat", [6]) }
  simulated.run_until(1 << 40, event => tracer.observe(event))
  whole = tracer.detach("leaves").slowest.count(request => {
    request.not_shown == 2 and request.events.count(event => event.key[0] == request.thread) == 4
  })

  verify(whole == 100_000, "every thread's own events")
}

// The first million waits fill the table and the list, and the next million have other keys.
fn restart_when_full() {
  var simulated = Machine(link(functions), Memory(0))
  var tracer = Tracer(simulated.layout(), 256 << 20)
  waits = on_entry("wait").by("n", argument(0)).room_for(1_000_000).keep_if_slower("wait", 0)
  tracer.attach("waits", waits.list_slowest(1_000_000, 1))
  simulated.spawn("slower", [2_000_000])
  var returns = 0, whole = 0
  simulated.run_until(1 << 50, event => {
    tracer.observe(event)
    if event.kind is not :returned(_) or event.depth == 0 { return }
    returns += 1
    if returns % 1_000_000 > 0 { return }

    full = tracer.restart("waits") catch _ { panic("it's attached") }
    own = full.rows.count(row => returns - 1_000_000 <= row.key[0] < returns)
    if own == 1_000_000 and full.slowest.size == 1_000_000 { whole += 1 }
  })

  verify(whole == 2 and tracer.detach("waits").slowest.is_empty(), "each interval's million keys")
}

// Many of the restarts come while every thread is holding events.
fn restarts_over_many_threads() {
  var simulated = Machine(link(functions), Memory(0), Options { cores: 4, time_slice: 10 })
  limits = Limits { threads: 100_000, open_calls: 1, variables: 0, held_words: 12 }
  var tracer = Tracer(simulated.layout(), 128 << 20, limits), counted = 0
  tracer.attach("leaves", on_entry("leaf").keep_if_slower("repeat", 0).list_slowest(1, 6))
  for _ in 0..100_000 { simulated.spawn("repeat", [6]) }
  simulated.run_until(1 << 40, event => {
    tracer.observe(event)
    interval = tracer.restart("leaves") catch _ { panic("it's attached") }
    counted += interval.ledger.counted
  })

  verify(counted == 600_000, "every held event, with a restart after each event")
}

fn very_long_filter() {
  var tracer = Tracer(Machine(link(functions), Memory(0)).layout(), 1 << 20), filter = number(0)
  for _ in 0..1_000_000 { filter = filter.plus(1) }
  tracer.attach("long", on_entry("leaf").when(filter)) catch Refusal.too_long { return }
  fail Wrong { what: "a filter of a million steps" }
}

fn very_many_conditions() {
  var tracer = Tracer(Machine(link(functions), Memory(0)).layout(), 1 << 20)
  var probe = on_entry("leaf")
  for _ in 0..1_000_000 { probe = probe.keep_if_slower("repeat", 1) }
  tracer.attach("many", probe) catch Refusal.too_long { return }
  fail Wrong { what: "a million conditions for keeping" }
}

fn main() {
  more_keys_than_room()
  deepest_recursion()
  many_threads()
  setter_of_many_threads()
  timer_of_many_threads()
  many_threads_put_back()
  deep_outside_a_request()
  many_gaps_and_probes()
  long_list()
  long_request()
  list_from_many_threads()
  restart_when_full()
  restarts_over_many_threads()
  very_long_filter()
  very_many_conditions()
}
