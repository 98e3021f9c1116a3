import bytes
import probes { Bucket, Limits, Refusal, Tracer, on_any_entry, on_entry, on_return }
import probes/events { Layout }
import probes/values { function, load, register, return_value, thread }
import ./helpers/billing { billing }

test "a probe counts the events that pass its filters, by its keys" {
  var rig = billing()
  rig.tracer.attach("all", on_entry("bill"))
  rig.tracer.attach(
    "large",
    on_entry("bill").when(register(1).above(5)).by("merchant", register(0)),
  )
  rig.tracer.attach("results", on_return("bill").by("small", return_value().below(8)))
  rig.tracer.attach("calls", on_any_entry().by("function", function()))
  rig.run_each("bill", [(7, 10), (8, 10), (7, 5), (7, 10)])

  expect rig.counts("all") == [[4]]
  expect rig.counts("large") == [[7, 2], [8, 1]] and rig.table("large").ledger.matched == 3
  expect rig.counts("results") == [[1, 3], [0, 1]]
  expect rig.counts("calls") == [[0, 4], [1, 4]]
  expect rig.table("all").row()?.count_by_core == [2, 2]
}

test "totals run on through a snapshot, from the moment that a probe is attached" {
  var rig = billing()
  rig.run_each("bill", [(7, 1)])
  rig.tracer.attach("all", on_entry("bill"))
  for count in 1..=3 {
    rig.run_each("bill", [(7, 1)])
    expect rig.counts("all") == [[count]]
  }
}

test "a bad address in a filter or a key is reported, and the program carries on" {
  var rig = billing()
  rig.tracer.attach("filter", on_entry("bill").when(load(register(0)).equals(0)))
  rig.tracer.attach("key", on_entry("bill").by("word", load(register(0))))
  rig.run_each("bill", [(4096, 1), (0, 1), (-1, 1)])

  ledger = rig.table(each("filter", "key")).ledger
  expect (ledger.matched, ledger.counted, ledger.dropped_for(:bad_address)) == (3, 1, 2)
  expect rig.machine.status(2) == :finished(-1)
}

test "a full table still counts the keys that it has" {
  var rig = billing()
  rig.tracer.attach("few", on_entry("bill").by("merchant", register(0)).room_for(2))
  rig.run_each("bill", [(1, 1), (2, 1), (3, 1), (1, 1), (3, 1)])
  expect rig.counts("few") == [[1, 2], [2, 1]]
  expect rig.table("few").ledger.dropped_for(:table_full) == 2
}

test "detaching returns the results and the memory, and leaves other probes working" {
  var rig = billing()
  rig.tracer.attach("first", on_entry("bill").by("thread", thread()))
  used = rig.tracer.allowance.used
  rig.tracer.attach("later", on_return("bill").by("thread", thread()))
  rig.run_each("bill", [(7, 1)])
  expect rig.tracer.detach("first").ledger.counted == 1
  expect rig.tracer.allowance.used == used
  rig.run_each("bill", [(7, 1)])
  expect rig.counts("later") == [[0, 2]] and rig.tracer.snapshot().tables.size == 1
}

test "a refusal changes nothing" {
  var rig = billing()
  rig.tracer.attach("all", on_entry("bill"))
  before = copy rig.tracer
  huge = on_entry("bill").by("thread", thread()).room_for(0xffff_ffff)
  expect rig.tracer.attach("huge", huge) fails Refusal.over_allowance(_, _)
  expect rig.tracer.attach("all", on_return("bill")) fails Refusal.repeated_probe("all")
  expect rig.tracer.attach("typo", on_entry("blil")) fails Refusal.unknown_function("blil")
  expect rig.tracer.detach("typo") fails Refusal.unknown_probe("typo")
  expect rig.tracer.snapshot() == before.snapshot()
  expect rig.tracer.allowance.used == before.allowance.used
}

test "an allowance can be used to its last byte" {
  layout = Layout { functions: ["pay"], cores: 2 }
  probe = on_entry("pay").by("thread", thread())
  var roomy = Tracer(layout, 1 << 20)
  roomy.attach("p", probe)
  var exact = Tracer(layout, roomy.allowance.used), short = Tracer(layout, roomy.allowance.used - 1)
  expect exact.attach("p", probe) succeeds
  expect short.attach("p", probe) fails Refusal.over_allowance(_, _)
  expect Tracer(layout, 100) fails Refusal.over_allowance(_, 100)
  expect bytes.memory_size(exact) is some(size) and size <= exact.allowance.total
}

test "a tracer that's refused says how large an allowance it needs" {
  layout = Layout { functions: ["pay"], cores: 2 }
  size = Tracer(layout, 1 << 20).allowance.used
  given = each(0, 100_000)
  expect Tracer(layout, given) fails Refusal.over_allowance(needed, free)
    and (needed == size and free == given)
}

test "a histogram merges the values from every core" {
  var rig = billing()
  rig.tracer.attach("work", on_entry("bill").by("merchant", register(0)).histogram(register(1)))
  rig.run_each("bill", [(7, 3), (7, 9), (8, 500), (7, 2)])

  table = rig.table("work")
  row = try table.row([7])
  histogram = try row.histogram
  expect row.count_by_core.all(count => count > 0)
  expect (histogram.min, histogram.max, histogram.sum) == (2, 9, 14)
  expect histogram.buckets == [
    Bucket { low: 2, high: 3, count: 2 },
    Bucket { low: 4, high: 7, count: 0 },
    Bucket { low: 8, high: 15, count: 1 },
  ]
}

test "a sum is exact beyond the range of an Int" {
  var rig = billing()
  rig.tracer.attach("sum", on_entry("bill").histogram(register(0), :linear(0, 10, 3)))
  rig.run_each("bill", List.filled(5, (Int.max_value(), 1)))
  expect rig.table("sum").rows[0].histogram?.sum == 5 * i128(Int.max_value())
}

test "large tracers take no more memory than they're charged, and not much less" {
  functions = List.filled_by(each(1, 3000), n => "function {n}")
  limits = each(Limits {}, Limits { threads: 1001, open_calls: 1, variables: 1, held_words: 1 })
  var tracer = Tracer(Layout { functions, cores: 3 }, 1 << 26, limits)
  var wide = on_any_entry().room_for(129).histogram(thread(), :linear(0, 1, 77))
  for n in 0..100 { wide = wide.by("key {n}", thread()) }
  tracer.attach("wide", wide.keep_if_slower("function 0", 1))
  for n in 0..each(0, 300) { tracer.attach("{n}", on_return("function 0")) }

  size = try bytes.memory_size(tracer)
  expect size <= tracer.allowance.used <= 2 * size
}

test "a name that two functions share is refused, since one of them would go uncounted" {
  var tracer = Tracer(Layout { functions: ["init", "pay", "init"], cores: 1 }, 1 << 20)
  probe = each(on_entry("init"), on_entry("pay").keep_if_slower("init", 1))
  expect tracer.attach("one", probe) fails Refusal.ambiguous_function("init")
  expect tracer.attach("other", on_entry("pay")) succeeds
  expect tracer.attach("all", on_any_entry()) succeeds
}
