import probes { Refusal, chart, on_any_return, on_entry }
import probes/assembly { LinkError }
import probes/values { argument, core, depth, elapsed, function, load }
import ./helpers/billing { billing }

test "a snapshot prints as tables, with functions by name and every drop explained" {
  var rig = billing()
  rig.tracer.attach("times", on_any_return().by("function", function()).histogram(elapsed()))
  rig.tracer.attach("places", on_entry("look_up").by("core", core()).by("depth", depth()))
  rig.tracer.attach(
    "slow",
    on_entry("bill").by("word", load(argument(0))).keep_if_slower("bill", 50),
  )
  for bill in [(4096, 6), (0, 6), (4096, 96)] { rig.run_each("bill", [bill]) }
  expect rig.tracer.snapshot().text() == """
    times: 6 matched = 6 counted
      function  count  min  mean   p50    p99  max
      bill          3   10    40  <=15  <=100  100
      look_up       3    2     2   <=2    <=2    2

    places: 3 matched = 3 counted
      core  depth  count
      0     1          2
      1     1          1

    slow: 3 matched = 1 counted + 1 discarded + 1 dropped
      dropped 1 that read a bad address
      word  count
      0         1

    """
}

test "a chart shows gaps, open ends and rare values" {
  var rig = billing()
  rig.tracer.attach("sizes", on_entry("bill").histogram(argument(0), :linear(0, 10, 2)))
  rig.run_each("bill", List.filled(100, (5, 1)) + [(-1, 1), (20, 1)])
  expect chart(try rig.table("sizes").rows[0].histogram) == """
       up to -1    1  #
         0 to 9  100  ########################################
       10 to 19    0
      20 and up    1  #

    """
}

test "a refusal says what to change" {
  expect Refusal.over_allowance(900, 30).text()
    == "that needs 900 bytes, and the allowance has 30 left"
  expect Refusal.ambiguous_function("init").text() == "more than one function is named init"
  expect LinkError.unknown_function("pya").text() == "no function is named pya"
}
