// An event outside any request isn't blamed on a limit.

import probes { Limits, Probe, Reason, Table, on_any_return, on_return }
import probes/values { elapsed }
import ./helpers/payments { idle, slow }
import ./helpers/tables { drops, heading }

fn watch_payment_and_refund(probe: Probe, limits: Limits) -> Table {
  var rig = idle(limits)
  rig.tracer.attach("slow", probe)
  rig.machine.spawn("pay", [7, 5000])
  rig.machine.spawn("refund", [8, 5000])
  rig.run()
  rig.table("slow")
}

fn slow_returns() -> Probe {
  on_any_return().histogram(elapsed()).keep_if_slower("pay", 1000)
}

test "a refund whose calls just fill the room is outside any request" {
  last = watch_payment_and_refund(slow_returns(), Limits { open_calls: 2 })
  expect heading(last) == "slow: 4 matched = 2 counted + 2 dropped"
  expect drops(last) == [:no_request, :no_request]
}

test "with no room for calls or threads, only the payment's event is blamed on the limit" {
  no_calls = watch_payment_and_refund(slow(), Limits { open_calls: 0 })
  expect no_calls.ledger.matched == 2 and drops(no_calls) == [:too_many_calls, :no_request]
  no_threads = watch_payment_and_refund(slow(), Limits { threads: 0 })
  expect no_threads.ledger.matched == 2 and drops(no_threads) == [:too_many_threads, :no_request]
}

test "a value that can't be worked out gives its own reason, even outside any request" {
  last = watch_payment_and_refund(slow_returns(), Limits { open_calls: 0 })
  expect drops(last) == List.filled(4, Reason.too_many_calls)
}

// Neither the sequence nor the time shows that the machine was put back.
test "a refund's event isn't held for a payment that the tracer thinks is still open" {
  var rig = idle(Limits { held_words: each(0, 512) })
  rig.tracer.attach("slow", on_return("bank").keep_if_slower("pay", 1000))
  saved = copy rig.machine
  rig.machine.spawn("pay", [7, 5000])
  rig.run_to(50)

  rig.machine = saved
  rig.machine.spawn("refund", [8, 5000])
  rig.machine.run_until(50, _ => {})
  rig.run()
  expect drops(rig.table("slow")) == [:no_request]
}
