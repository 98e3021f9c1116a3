// Random programs run on several threads and cores while random probes come, restart and go.

import bytes
import probes { Limits, Probe, Reason, Refusal, Table, Tracer, on_any_entry, on_any_return }
import random { Rng }
import probes/assembly { Function, Instruction, link }
import probes/events { Event, Layout }
import probes/machine { Machine, Options }
import probes/values {
  Value, argument, choose, depth, elapsed, load, number, register, thread, time, variable,
  variable_or,
}
import probes/words { Memory }
import ./helpers/description { Description, Part }
import ./helpers/plain { Plain, PlainProbe }
import ./helpers/unruly { Unruly }

const names: List<Text> = ["f", "g", "h"]

fn pick<T: Copy + Owned>(edit rng: Rng, choices: [T]) -> T { choices[rng.below(choices.size)] }

// Each function takes the levels that are left, and a number. It may call any of them, or crash.
fn random_function(edit rng: Rng, name: Str) -> Function {
  var code: List<Instruction<Text>> = [
    :jump_if(:r(0), "more"),
    :ret(:r(1)),
    :label("more"),
    :compute(0, :r(0), :subtract, :n(1)),
  ]

  for _ in 0..4 {
    code.push(match rng.below(12) {
      0..=4 => :call(2, pick(edit rng, names), [:r(0), :r(1)])
      5 | 6 => :work(:n(rng.below(40)))
      7 => :sleep(:n(rng.below(40)))
      8 => :store(:byte, :n(rng.below(4)), :r(1))
      9 => :compute(2, :n(6), :divide, :r(1))
      else => :compute(1, :r(1), :bit_xor, :n(rng.below(4)))
    })
  }

  Function { name, code: code + [:ret(:r(2))] }
}

fn random_value(edit rng: Rng, is_return: Bool) -> Value {
  match rng.below(if is_return { 14 } else { 11 }) {
    0 => number(rng.below(3) - 1)
    1 => :fact(pick(edit rng, [:time, :core, :thread, :function, :depth]))
    2 => register(rng.below(3))
    3 | 4 => argument(rng.below(2))
    5 => variable(if rng.below(2) == 0 { "x" } else { "y" })
    6 => variable_or(if rng.below(2) == 0 { "x" } else { "y" }, rng.below(2))
    7 => load(random_value(edit rng, is_return), :byte)
    8 | 9 => {
      left = random_value(edit rng, is_return)
      left.combine(pick(edit rng, [:add, :divide, :less]), random_value(edit rng, is_return))
    }
    10 => choose(argument(1), random_value(edit rng, is_return), 2)
    11 => :fact(:return_value)
    else => elapsed()
  }
}

fn random_histogram(edit rng: Rng, is_return: Bool) -> Part {
  value = random_value(edit rng, is_return)
  :histogram(value, if rng.below(2) == 0 { :powers_of_two } else { :linear(1, 3, 4) })
}

fn random_set(edit rng: Rng, is_return: Bool) -> Part {
  :set(if rng.below(2) == 0 { "x" } else { "y" }, random_value(edit rng, is_return))
}

// It usually names the given request.
fn random_condition(edit rng: Rng, usual: Str) -> Part {
  request: Text = if rng.below(10) == 0 { pick(edit rng, names) } else { usual }
  if rng.below(2) == 0 {
    :keep_if(request, random_value(edit rng, true))
  } else {
    :keep_if_slower(request, rng.below(100))
  }
}

fn random_list(edit rng: Rng) -> Part { :list_slowest(1 + rng.below(4), 1 + rng.below(6)) }

// Parts may be repeated, and come in any order.
fn random_description(edit rng: Rng) -> Description {
  is_return = rng.below(2) == 0
  function: Text? = if rng.below(2) == 0 { pick(edit rng, names) } else { none }
  var parts = List<Part>()
  for _ in 0..pick(edit rng, [0, 0, 0, 0, 1, 2]) {
    parts.push(:when(random_value(edit rng, is_return)))
  }

  for _ in 0..rng.below(3) { parts.push(:room_for(1 + rng.below(8))) }
  if rng.below(4) == 0 {
    parts.push(random_set(edit rng, is_return))
  } else {
    for _ in 0..rng.below(3) { parts.push(:by(random_value(edit rng, is_return))) }
    if rng.below(2) == 0 { parts.push(random_histogram(edit rng, is_return)) }
    request = pick(edit rng, names)
    for _ in 0..pick(edit rng, [0, 0, 0, 1, 1, 2, 3]) {
      parts.push(random_condition(edit rng, request))
    }

    if parts.last() is some(:keep_if(_, _) | :keep_if_slower(_, _)) and rng.below(3) > 0 {
      parts.push(random_list(edit rng))
    }
  }

  // Now and then it asks for more, whether or not that goes with the rest.
  for _ in 0..pick(edit rng, [0, 0, 0, 0, 0, 0, 1, 2]) {
    is_set = rng.below(2) == 0
    parts.push(
      if is_set { random_set(edit rng, is_return) } else { random_histogram(edit rng, is_return) }
    )
  }

  if rng.below(20) == 0 { parts.push(random_list(edit rng)) }
  rng.shuffle(edit parts)
  Description { edge: if is_return { :on_return } else { :on_entry }, function, parts }
}

fn random_limits(edit rng: Rng) -> Limits {
  Limits {
    threads: pick(edit rng, [0, 2, 9, 9, 9]),
    open_calls: pick(edit rng, [0, 2, 8, 8, 8]),
    held_words: pick(edit rng, [0, 12, 200, 200]),
  }
}

fn expect_same(real: Table, plain: PlainProbe, held: Int) {
  ledger = real.ledger
  expect ledger.matched == plain.matched and ledger.counted == plain.samples.size + plain.sets
  expect ledger.discarded == plain.discarded and ledger.held == held
  expect ledger.dropped == plain.drops.size
  for reason in Reason.all {
    expect ledger.dropped_for(reason) == plain.drops.count(each => each == reason)
  }

  expect real.slowest == plain.slowest()
  expect real.missed_events == plain.missed
  missed = if plain.missed == 1 { "1 event" } else { "{plain.missed} events" }
  warning = "  the tracer found {missed} missing since this probe was attached or last restarted"
  warnings = real.text().lines().filter(line => line.contains("the tracer")).join("\n")
  expect warnings == if plain.missed > 0 { warning } else { "" }

  expect real.rows.sum(row => row.count) == plain.samples.size
  expect real.rows.map(row => (-row.count, row.key)).is_sorted()
  for row in real.rows {
    samples = plain.samples.filter(sample => sample.key == row.key)
    expect row.count == samples.size and row.count > 0
    for core, count in row.count_by_core {
      expect count == samples.count(each => each.core == core)
    }

    expect (row.histogram is not none) == (plain.probe.histograms.size > 0)
    histogram = row.histogram else continue
    numbers = samples.map(sample => sample.value)
    expect histogram.min == numbers.min() and histogram.max == numbers.max()
    expect histogram.sum == numbers.sum() and histogram.buckets.sum(each => each.count) == row.count
    for bucket in histogram.buckets {
      expect bucket.count == numbers.count(n => bucket.low <= n <= bucket.high)
    }
  }
}

fn expect_same_tables(tracer: Tracer, plain: Plain) {
  expect tracer.snapshot().missed_events == plain.missed
  tables = tracer.snapshot().tables
  expect tables.map(each => each.name) == plain.probes.keys()
  for each in tables {
    expect_same(each, plain.probes[each.name], plain.held(each.name))
  }
}

// Restarts about one probe in four. The tables that this leaves are compared too.
fn restart_some(edit rng: Rng, edit tracer: Tracer, edit plain: Plain) -> ignorable List<Text> {
  chosen = plain.probes.keys().filter(_ => rng.below(4) == 0)
  for name in chosen {
    expect_same(tracer.restart(name), plain.restart(name), plain.held(name))
  }

  if not chosen.is_empty() { expect_same_tables(tracer, plain) }
  chosen
}

test "the tracer agrees with the plain one, keeps to its allowance, and changes nothing" (
  seed: u32,
) {
  var rng = random.new(seed)
  program = link(names.map(name => random_function(edit rng, name)))
  options = Options { cores: 1 + rng.below(3), time_slice: 1 + rng.below(30) }
  var watched = Machine(program, Memory(4, base: 0), options)
  var alone = Machine(program, Memory(4, base: 0), options)

  limits = random_limits(edit rng)

  // This fits 8 of the largest probes, whose histograms take about 450 KB with the default room.
  var tracer = Tracer(watched.layout(), 8 << 20, limits), plain = Plain(names, limits)
  for _ in 0..20 {
    name = "probe {rng.below(8)}"
    if plain.probes.has(name) { expect_same(tracer.detach(name), plain.detach(name), 0) }

    if rng.below(5) > 0 {
      var description = random_description(edit rng)
      while description.asked().is_refused() {
        used = tracer.allowance.used
        expect tracer.attach(name, description.build()) fails _
        expect tracer.allowance.used == used
        description = random_description(edit rng)
      }

      tracer.attach(name, description.build())
      plain.attach(name, description.asked())
    }

    function = pick(edit rng, names)
    arguments: List<Int> = [rng.below(5), rng.below(6)]
    expect watched.spawn(function, arguments) == alone.spawn(function, arguments)

    until = watched.now + rng.below(150)
    var seen = List<Text>(), unseen = List<Text>()
    alone.run_until(
      until,
      event => unseen.push("{event.time} {event.thread} {event.registers[..]}"),
    )
    watched.run_until(until, event => {
      tracer.observe(event)
      plain.observe(event)
      seen.push("{event.time} {event.thread} {event.registers[..]}")
    })

    expect seen == unseen and watched.memory == alone.memory
    expect bytes.memory_size(tracer) is some(size) and size <= tracer.allowance.used
    expect_same_tables(tracer, plain)
    restart_some(edit rng, edit tracer, edit plain)
  }
}

// What a probe is charged when it's the only one.
fn price_of(name: Str, description: Description, empty: Tracer) -> Int {
  var tracer = copy empty
  tracer.attach(name, description.build())
  tracer.allowance.used - empty.allowance.used
}

test "a probe is refused just when it doesn't fit, and detaching makes room again" (seed: u32) {
  var rng = random.new(seed)
  var watched =
    Machine(link(names.map(name => random_function(edit rng, name))), Memory(4, base: 0))
  limits = Limits { threads: 4 }
  roomy = Tracer(watched.layout(), 8 << 20, limits)

  // A probe takes from 1.5 to 600 KB, so this has room for only a few.
  room = rng.below(pick(edit rng, [8000, 40_000, 800_000]))
  var tracer = Tracer(watched.layout(), roomy.allowance.used + room, limits)
  var plain = Plain(names, limits), prices = Map<Text, Int>()
  for _ in 0..30 {
    name = "probe {rng.below(8)}"
    description = random_description(edit rng)
    if prices.swap_remove(name) is not none {
      expect_same(tracer.detach(name), plain.detach(name), 0)
    } else if not description.asked().is_refused() {
      (price, free) = (price_of(name, description, roomy), room - prices.values().sum())
      if price > free {
        expect tracer.attach(name, description.build()) fails Refusal.over_allowance(needed, left)
          and (needed == price and left == free)
      } else {
        tracer.attach(name, description.build())
        plain.attach(name, description.asked())
        prices[name] = price
      }
    }

    watched.spawn(pick(edit rng, names), [rng.below(4), rng.below(6)])
    watched.run_until(watched.now + rng.below(150), event => {
      tracer.observe(event)
      plain.observe(event)
    })

    expect tracer.allowance.used == roomy.allowance.used + prices.values().sum()
    expect bytes.memory_size(tracer) is some(size) and size <= tracer.allowance.used
    expect_same_tables(tracer, plain)
    restart_some(edit rng, edit tracer, edit plain)
  }
}

test "a new tracer is refused just when it doesn't fit, and names the least that would do" (
  seed: u32,
) {
  var rng = random.new(seed)
  functions = List.filled_by(rng.below(50), n => "function {n}")
  (layout, limits) = (Layout { functions, cores: 1 + rng.below(4) }, random_limits(edit rng))
  given = rng.below(pick(edit rng, [5000, 20_000, 80_000]))
  tracer = Tracer(layout, given, limits) catch Refusal.over_allowance(needed, free) {
    expect free == given and needed > given
    expect Tracer(layout, Size(needed), limits).allowance.used == needed
    return
  }

  expect tracer.allowance.used <= given
}

test "the tracers agree when calls are unwound, events are missed and the machine is put back" (
  seed: u32,
) {
  var rng = random.new(seed)
  limits = random_limits(edit rng)
  var tracer = Tracer(Layout { functions: names, cores: 2 }, 8 << 20, limits)
  var plain = Plain(names, limits)
  most_callers = if rng.below(2) == 0 { Size.max_items() } else { rng.below(3) }
  var simulator = Unruly { most_callers }, saved = copy simulator
  for _ in 0..30 {
    name = "probe {rng.below(8)}"
    description = random_description(edit rng)
    if plain.probes.has(name) { expect_same(tracer.detach(name), plain.detach(name), 0) }
    if not description.asked().is_refused() {
      tracer.attach(name, description.build())
      plain.attach(name, description.asked())
    }

    match rng.below(12) {
      0 | 1 => for _ in 0..=rng.below(6) {
        simulator.step(edit rng, _ => {})
      }
      2 => saved = simulator
      3 => simulator = saved
      else => {}
    }

    if rng.below(4) == 0 { simulator.rewind(rng.below(100)) }
    for _ in 0..=rng.below(30) {
      simulator.step(edit rng, event => {
        tracer.observe(event)
        plain.observe(event)
      })
    }

    expect_same_tables(tracer, plain)
    restart_some(edit rng, edit tracer, edit plain)
  }
}

// It matches most events and keeps many requests, so that its list fills and changes.
fn busy_description(edit rng: Rng) -> Description {
  is_return = rng.below(2) == 0
  parts: List<Part> = [
    :by(random_value(edit rng, is_return)),
    :room_for(1 + rng.below(3)),
    :keep_if_slower(pick(edit rng, names), rng.below(20)),
  ]

  Description { edge: if is_return { :on_return } else { :on_entry }, function: none, parts }
}

test "busy lists agree with the plain tracer's, and change no row or ledger" (seed: u32) {
  var rng = random.new(seed)
  limits = random_limits(edit rng)
  var tracer = Tracer(Layout { functions: names, cores: 2 }, 8 << 20, limits)
  var unlisted = copy tracer, plain = Plain(names, limits)
  var simulator = Unruly { most_callers: pick(edit rng, [2, 1000, 1000]) }
  for _ in 0..12 {
    name = "probe {rng.below(4)}"
    if plain.probes.has(name) {
      expect_same(tracer.detach(name), plain.detach(name), 0)
      unlisted.detach(name)
    }

    var description = busy_description(edit rng)
    unlisted.attach(name, description.build())
    description.parts.push(random_list(edit rng))
    tracer.attach(name, description.build())
    plain.attach(name, description.asked())

    for _ in 0..60 {
      is_shown = rng.below(100) > 0
      simulator.step(edit rng, event => if is_shown {
        tracer.observe(event)
        unlisted.observe(event)
        plain.observe(event)
      })
    }

    expect bytes.memory_size(tracer) is some(size) and size <= tracer.allowance.used
    expect_same_tables(tracer, plain)
    expect tracer.snapshot().tables.map(each => Table { ..each, slowest: [] })
      == unlisted.snapshot().tables
    for restarted in restart_some(edit rng, edit tracer, edit plain) { unlisted.restart(restarted) }
  }
}

// The counts that add up over a probe's intervals. A full table's drops go with the counted events,
// since a restart makes room for those.
fn additive_counts(shown: Table) -> List<Int> {
  ledger = shown.ledger
  drops = Reason.all.filter(reason => reason is not :table_full)
  [ledger.counted + ledger.dropped_for(:table_full), ledger.discarded, shown.missed_events]
    + drops.map(reason => ledger.dropped_for(reason))
}

test "a probe's intervals add up to one long run, and the other probes can't tell" (seed: u32) {
  var rng = random.new(seed)
  var tracer = Tracer(Layout { functions: names, cores: 2 }, 8 << 20, random_limits(edit rng))
  var attached = 0
  while attached < 4 {
    description = if rng.below(3) == 0 {
      busy_description(edit rng)
    } else {
      random_description(edit rng)
    }

    if description.asked().is_refused() { continue }
    tracer.attach("{attached}", description.build())
    attached += 1
  }

  var steady = copy tracer, simulator = Unruly { most_callers: 1000 }, intervals = List<Table>()
  chosen = rng.below(4)
  for _ in 0..20 {
    for _ in 0..rng.below(30) {
      is_shown = rng.below(100) > 0
      simulator.step(edit rng, event => if is_shown {
        tracer.observe(event)
        steady.observe(event)
      })
    }

    intervals.push(tracer.restart("{chosen}"))
    for at, whole in steady.snapshot().tables {
      if at != chosen {
        expect tracer.snapshot().tables[at] == whole
        continue
      }

      expect tracer.snapshot().tables[at].ledger.held == whole.ledger.held
      for which, count in additive_counts(whole) {
        expect intervals.sum(each => additive_counts(each)[which]) == count
      }
    }
  }
}

// Two probes with a row for each event. Each keeps the events that the other discards.
fn opposite_probes(edit rng: Rng) -> List<Probe> {
  start = if rng.below(2) == 0 { on_any_entry() } else { on_any_return() }
  listing = start.by("thread", thread()).by("time", time()).by("depth", depth()).room_for(4096)
  condition = pick(edit rng, [elapsed().above(rng.below(200)), argument(0).above(rng.below(4))])
  request = pick(edit rng, names)
  [listing.keep_if(request, condition), listing.keep_if(request, condition.equals(0))]
}

test "a probe that comes late, or misses events, never judges one differently" (seed: u32) {
  // The probe may be given only the outermost of each event's callers, or none.
  most_callers = each(Size.max_items(), 0, 1, 2)
  var rng = random.new(seed)
  program = link(names.map(name => random_function(edit rng, name)))
  var watched = Machine(program, Memory(4, base: 0), Options { time_slice: 1 + rng.below(30) })
  var whole = Tracer(watched.layout(), 8 << 20, Limits { held_words: 4096 })
  var partial = Tracer(watched.layout(), 8 << 20, random_limits(edit rng))
  pair = opposite_probes(edit rng)
  for at, probe in pair { whole.attach("{at}", probe) }

  attached_at = rng.below(8)
  for round in 0..12 {
    if round == attached_at {
      for at, probe in pair { partial.attach("{at}", probe) }
    }

    watched.spawn(pick(edit rng, names), [rng.below(5), rng.below(6)])
    is_shown = rng.below(4) > 0
    watched.run_until(watched.now + rng.below(100), event => {
      whole.observe(event)
      if is_shown {
        partial.observe(Event { ..event, callers: event.callers.first_items(most_callers) })
      }
    })
  }

  (all, seen) = (whole.snapshot().tables, partial.snapshot().tables)
  for at in 0..2 {
    expect seen[at].ledger.discarded == seen[1 - at].ledger.counted
    for row in seen[at].rows { expect row.count <= (all[at].row(row.key)?.count else 0) }
  }
}
