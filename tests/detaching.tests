// What detaching a probe does to the calls that are open.

import probes { Limits, on_any_return, on_entry }
import probes/values { elapsed }
import ./helpers/payments { same_payments, serving, times }
import ./helpers/rig { Rig }
import ./helpers/tables { drops, heading, longest }

// "all" times every call, and serve() is about to run. Cycle 150 is inside its second payment.
fn timing_all(limits: Limits = Limits {}) -> Rig {
  var rig = serving(same_payments(3), limits)
  rig.tracer.attach("all", on_any_return().histogram(elapsed()))
  rig
}

test "a detached probe's calls leave room for a later probe's" {
  var rig = timing_all(Limits { open_calls: 1 })
  rig.run_to(150)
  rig.tracer.detach("all")
  rig.tracer.attach("times", times())
  rig.run()
  last = rig.table("times")
  expect heading(last) == "times: 2 matched = 1 counted + 1 dropped"
  expect drops(last) == [:entry_not_seen] and longest(last) == [(7, 103)]
}

test "a call that found no room stays untimed, and once there's room its entry counts as unseen" {
  var rig = timing_all(Limits { open_calls: 1 })
  rig.tracer.attach("times", times())
  rig.run_to(150)
  rig.tracer.detach("all")
  rig.run()
  expect heading(rig.table("times")) == "times: 3 matched = 1 counted + 2 dropped"
  expect drops(rig.table("times")) == [:entry_not_seen, :too_many_calls]
}

test "a timer is swapped without a break if the new one is attached first" {
  var rig = timing_all()
  rig.run_to(150)
  rig.tracer.attach("times", times())
  rig.tracer.detach("all")
  rig.run()
  last = rig.table("times")
  expect heading(last) == "times: 2 matched = 2 counted"
  expect last.rows[0].histogram.map(each => (each.min, each.max)) == (103, 103)
}

test "a timer that's attached after the old one has gone doesn't get its entries" {
  var rig = timing_all()
  rig.run_to(150)
  rig.tracer.detach("all")
  rig.tracer.attach("times", times())
  rig.run()
  expect heading(rig.table("times")) == "times: 2 matched = 1 counted + 1 dropped"
  expect drops(rig.table("times")) == [:entry_not_seen]
}

test "a request keeps its entry, its held events and its listing when the calls around it go" {
  var rig = timing_all()
  rig.tracer.attach("banks", on_entry("bank").keep_if_slower("pay", 50).list_slowest(3, 1))
  rig.run_to(150)
  rig.tracer.detach("all")
  rig.run()
  last = rig.table("banks")
  expect heading(last) == "banks: 3 matched = 3 counted"
  expect last.slowest.map(each => (each.start, each.elapsed)) == [(1, 103), (105, 103), (209, 103)]
}
