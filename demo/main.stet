// Tracks down the slow payments in a service that keeps running throughout.

import probes { Tracer, chart, on_any_return, on_entry, on_return }
import probes/values { argument, elapsed, function, load, variable }
import ./service { coupon_offset, merchant_offset }

fn main() {
  var machine = service.start()
  var tracer = Tracer(machine.layout(), allowance: 2 << 20)
  machine.run_until(1_000_000, event => tracer.observe(event))

  Console.print("How long do payments take?\n")
  tracer.attach("payments", on_return("handle_payment").histogram(elapsed()))
  machine.run_until(10_000_000, event => tracer.observe(event))
  payments = tracer.detach("payments")
  Console.print(payments.text())
  if payments.row()?.histogram is some(histogram) { Console.print(chart(histogram)) }

  Console.print("A few are very slow. Whose are they, and where does their time go?\n")
  merchant = load(argument(0).plus(merchant_offset))
  tracer.attach("note merchant", on_entry("handle_payment").set("merchant", merchant))
  tracer.attach(
    "calls in slow payments",
    on_any_return()
      .by("merchant", variable("merchant"))
      .by("function", function())
      .histogram(elapsed())
      .keep_if_slower("handle_payment", 10_000),
  )

  machine.run_until(20_000_000, event => tracer.observe(event))
  Console.print(tracer.snapshot().text())

  Console.print("It's merchant 104's bank. What does one of those payments look like?\n")
  calls = on_any_return().by("merchant", variable("merchant")).histogram(elapsed())
  tracer.attach("worst payment", calls.keep_if_slower("handle_payment", 10_000).list_slowest(1, 20))
  machine.run_until(25_000_000, event => tracer.observe(event))
  Console.print(tracer.detach("worst payment").text())

  Console.print("Lastly, a careless probe follows null pointers.\n")
  discount = load(load(argument(0).plus(coupon_offset)))
  tracer.attach("discounts", on_entry("handle_payment").by("percent", discount))
  machine.run_until(26_000_000, event => tracer.observe(event))
  Console.print(tracer.detach("discounts").text())
  Console.print(
    "The probes are using {tracer.allowance.used} of their {tracer.allowance.total} bytes."
  )
}
