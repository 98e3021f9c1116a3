// A saved machine is put back, and runs unwatched until its count of events is where it had been.

import ./helpers/payments { Payment, idle, slow, times }
import ./helpers/rig { Rig }
import ./helpers/tables { heading, longest }

// The first payments are watched from cycle 5,000 to 5,050. The machine is then put back to cycle
// 0, and the others are only watched from cycle 50.
fn Rig.swap_payments(edit self, first: [Payment], others: [Payment]) {
  saved = copy @machine
  @run_to(5000)
  for (merchant, delay) in first { @machine.spawn("pay", [merchant, delay]) }
  @run_to(5050)

  @machine = saved
  for (merchant, delay) in others { @machine.spawn("pay", [merchant, delay]) }
  @machine.run_until(50, _ => {})
  @run()
}

test "a payment isn't timed from an entry that came before the machine was put back" {
  var rig = idle()
  rig.tracer.attach("times", times())
  rig.swap_payments([(7, 100)], [(8, 100)])
  expect rig.tracer.snapshot().text() == """
    times: 1 matched = 0 counted + 1 dropped
      dropped 1 that returned from a call whose entry wasn't seen

    """
}

test "when one thread's time runs backwards, every thread's calls and held events go" {
  var rig = idle()
  rig.tracer.attach("times", times())
  rig.tracer.attach("slow", slow())
  rig.swap_payments([(7, 100), (9, 100)], [(8, 100), (10, 9000)])
  expect rig.tracer.snapshot().text() == """
    times: 2 matched = 0 counted + 2 dropped
      dropped 2 that returned from a call whose entry wasn't seen

    slow: 2 matched = 0 counted + 2 dropped
      dropped 2 that were still held when their request or their probe was cut off

    """
}

test "a thread may start earlier than the last one with its number ended" {
  var rig = idle()
  rig.tracer.attach("times", times())
  rig.machine.spawn("work", [900])
  rig.machine.spawn("pay", [8, 5000])
  rig.run_to(10)
  expect rig.machine.spawn("pay", [7, 100]) == 0
  rig.run()
  expect heading(rig.table("times")) == "times: 2 matched = 2 counted"
  expect longest(rig.table("times")) == [(7, 103), (8, 5003)]
}
