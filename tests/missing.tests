// Each table says how many events the tracer found that it wasn't shown.

import probes { on_entry, on_return }
import ./rig { Rig }

// "calls" is attached, and then the tracer isn't shown the four events from cycle 50 to 150.
fn after_a_gap() -> Rig {
  var rig = Rig.serving()
  rig.tracer.attach("calls", on_entry("bank"))
  rig.run(50)
  rig.machine.run_until(150, _ => {})
  rig
}

test "a table that's short says so, and one that was attached after the gap doesn't" {
  var rig = after_a_gap()
  rig.run(100)
  rig.tracer.attach("late", on_return("bank"))
  rig.run()
  expect rig.tracer.snapshot().missed_events == 4
  expect rig.table("late").text() == "late: 1 matched = 1 counted\n  count\n      1\n"
  expect rig.tracer.detach("calls").text() == """
    calls: 2 matched = 2 counted
      the tracer wasn't shown 4 events while this probe was attached
      count
          2

    """
}
