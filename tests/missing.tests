// Each table says how many events the tracer found that it wasn't shown.

import probes { on_entry, on_return }
import probes/values { load }
import ./helpers/payments { even_payments, same_payments, serving }
import ./helpers/rig { Rig }

// "calls" is attached, and then the tracer isn't shown the four events from cycle 50 to 150.
fn after_a_gap() -> Rig {
  var rig = serving(even_payments)
  rig.tracer.attach("calls", on_entry("bank"))
  rig.run(50)
  rig.machine.run_until(150, _ => {})
  rig
}

test "a table that's short says so, and one that was attached after the gap doesn't" {
  var rig = after_a_gap()
  rig.run(100)
  rig.tracer.attach("late", on_return("bank"))
  rig.run()
  expect rig.tracer.snapshot().missed_events == 4
  expect rig.table("calls").missed_events == 4 and rig.table("late").missed_events == 0
  expect rig.table("late").text() == "late: 1 matched = 1 counted\n  count\n      1\n"
  expect rig.tracer.detach("calls").text() == """
    calls: 2 matched = 2 counted
      the tracer found 4 events missing since this probe was attached or last restarted
      count
          2

    """
}

test "a gap goes to the probes that are attached at the first event after it" {
  var rig = after_a_gap()
  expect rig.tracer.detach("calls").missed_events == 0
  rig.tracer.attach("next", on_entry("bank"))
  rig.run()
  expect rig.tracer.detach("next").missed_events == 4
}

test "missed events are printed after a table's drops, and again at the end of a snapshot" {
  var rig = after_a_gap()
  rig.tracer.detach("calls")
  rig.tracer.attach("words", on_entry("bank").by("word", load(0)))
  rig.run()
  expect rig.tracer.snapshot().text() == """
    words: 1 matched = 0 counted + 1 dropped
      dropped 1 that read a bad address
      the tracer found 4 events missing since this probe was attached or last restarted

    The tracer wasn't shown 4 events.

    """
}

test "a restarted table's line says that its missed events are those since the restart" {
  var rig = serving(same_payments(3))
  rig.tracer.attach("paid", on_entry("pay"))
  rig.run_to(50)
  rig.machine.run_until(150, _ => {})
  rig.run_to(250)
  expect rig.tracer.restart("paid").text() == """
    paid: 2 matched = 2 counted
      the tracer found 4 events missing since this probe was attached or last restarted
      count
          2

    """

  rig.machine.run_until(1000, _ => {})
  rig.run_each("pay", [(7, 100)])
  expect rig.tracer.snapshot().text() == """
    paid: 1 matched = 1 counted
      the tracer found 4 events missing since this probe was attached or last restarted
      count
          1

    The tracer wasn't shown 8 events.

    """
}
