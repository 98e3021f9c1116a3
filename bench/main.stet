// Times the tracer on a machine that does almost nothing but call and return.

import probes { Probe, Tracer, on_any_entry, on_any_return }
import probes/assembly { Function, link }
import probes/machine { Machine }
import probes/values { argument, elapsed, function, variable_or }
import probes/words { Memory }

const functions: List<Function> = [
  Function {
    name: "worker",
    code: [
      :label("next"),
      :compute(0, :r(0), :multiply, :n(48_271)),
      :compute(0, :r(0), :remainder, :n(2_147_483_647)),
      :call(1, "request", [:r(0)]),
      :jump("next"),
    ],
  },
  Function { name: "request", code: [:call(1, "step", [:r(0)]), :call(1, "step", [:r(0)])] },
  Function { name: "step", code: [:compute(0, :r(0), :bit_and, :n(15)), :work(:r(0))] },
]

fn measure(title: Str, attached: [Probe]) {
  var simulated = Machine(link(functions), Memory(0))
  for seed in 1..=16 { simulated.spawn("worker", [seed]) }
  var tracer = Tracer(simulated.layout(), 1 << 27)
  for at, probe in attached { tracer.attach("{at}", probe) }

  start = Clock.monotonic()
  simulated.run_until(30_000_000, event => tracer.observe(event))
  nanoseconds = (Clock.monotonic() - start).float_seconds() * 1e9 / F64(simulated.event_count)
  matched = tracer.snapshot().tables.sum(each => each.ledger.matched)
  Console.print(
    "{nanoseconds.to_fixed(1).pad_start(6)} ns an event: {title} ({matched} of {simulated.event_count} matched)"
  )
}

fn on_both(change: fn(Probe) -> Probe) -> List<Probe> {
  [change(on_any_entry()), change(on_any_return())]
}

fn main() {
  measure("no probes", [])
  measure("a filter that fails", on_both(probe => probe.when(function().above(9))))
  measure("a count by function", on_both(probe => probe.by("function", function())))
  measure("a variable", on_both(probe => probe.set("n", variable_or("n", 0).plus(1))))

  timing = on_any_return().by("function", function()).histogram(elapsed())
  measure("a histogram of times", [timing])
  measure("the same, held", [timing.keep_if_slower("request", 50)])
  measure("the same, listed", [timing.keep_if_slower("request", 50).list_slowest(10, 10)])

  key = argument(0).combine(:bit_and, 0xf_ffff)
  measure("a million groups", [on_any_entry().by("key", key).room_for(1 << 20)])
}
