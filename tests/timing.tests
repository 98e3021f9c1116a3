import probes { Limits, on_any_return, on_return }
import probes/events { Event, Kind }
import probes/values { argument, elapsed, register }
import probes/words { Memory }
import ./helpers/billing { billing }
import ./helpers/rig { Rig }

// nest(0) takes 102 cycles, and each level around it adds 104.
fn timing_nest(limits: Limits = Limits {}) -> Rig {
  var rig = billing(limits)
  rig.tracer.attach("nest", on_return("nest").by("n", argument(0)).by("cycles", elapsed()))
  rig
}

test "each level of a recursion gets its own time and its own argument" {
  var rig = timing_nest()
  rig.machine.spawn("nest", [2])
  rig.machine.spawn("nest", [1])
  rig.run()
  expect rig.counts("nest") == [[0, 102, 2], [1, 206, 2], [2, 310, 1]]
}

test "a return sees the argument that was passed, and the register as it is now" {
  var rig = billing()
  rig.tracer.attach("both", on_return("look_up").by("was", argument(0)).by("is", register(0)))
  rig.run_each("bill", [(7, 1)])
  expect rig.counts("both") == [[7, -1, 1]]
}

test "calls that began before the probe was attached are reported, and not given a time" {
  var rig = billing()
  rig.machine.spawn("nest", [3])
  rig.run(150)
  rig.tracer.attach("nest", on_return("nest").by("cycles", elapsed()))
  rig.run()
  expect rig.counts("nest") == [[102, 1], [206, 1]]
  expect rig.table("nest").ledger.dropped_for(:entry_not_seen) == 2
}

test "calls too deep to remember don't take the times of the outer ones" {
  var rig = timing_nest(Limits { open_calls: 2 })
  rig.machine.spawn("nest", [4])
  rig.run()
  expect rig.counts("nest") == [[3, 414, 1], [4, 518, 1]]
  expect rig.table("nest").ledger.dropped_for(:too_many_calls) == 3
}

test "a thread beyond the limit can be counted but not timed" {
  var rig = timing_nest(Limits { threads: 1 })
  rig.tracer.attach("count", on_return("nest"))
  for _ in 0..2 { rig.machine.spawn("nest", [0]) }
  rig.run()
  expect rig.counts("nest") == [[0, 102, 1]] and rig.counts("count") == [[2]]
  expect rig.table("nest").ledger.dropped_for(:too_many_threads) == 1
}

test "a call isn't paired across events that the tracer wasn't shown" {
  var rig = timing_nest()
  rig.machine.spawn("nest", [0])
  rig.run(10)

  // Unseen, that call returns, and another begins with the same thread number and depth.
  rig.machine.run_until(1000, _ => {})
  rig.machine.spawn("nest", [0])
  rig.machine.run_until(1010, _ => {})
  rig.run()
  expect rig.table("nest").ledger.dropped_for(:entry_not_seen) == 1
  expect rig.tracer.snapshot().missed_events == 4
}

test "another simulator may unwind calls without returning from them" {
  var rig = billing()
  rig.tracer.attach("all", on_any_return().by("cycles", elapsed()))
  registers = [0; 8]
  memory = Memory(0)
  steps: List<(Kind, Size)> = [
    (:entered, 0),
    (:entered, 1),
    (:entered, 2),
    (:entered, 1),
    (:returned(0), 1),
    (:entered, 1),
    (:returned(0), 0),
  ]

  for at, (kind, depth) in steps {
    rig.tracer.observe(Event {
      kind,
      sequence: at,
      time: at,
      core: 0,
      thread: 0,
      function: 0,
      depth,
      registers,
      memory,
    })
  }

  expect rig.counts("all") == [[1, 1], [6, 1]]
}
