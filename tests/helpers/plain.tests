// A slow and obvious tracer, written from the README and NOTES.md. It compiles nothing, keeps every
// call on a full stack and every counted event in a list, and shares no logic with the real one.

import probes { Limits, ListedEvent, ListedRequest, Reason }
import probes/events { Event, Time }
import probes/values { Value }
import ./description { Asked }

pub data Sample { key: List<Int>, value: Int, core: Int }

pub data PlainProbe {
  probe: Asked,
  matched: Int = 0,
  sets: Int = 0,
  discarded: Int = 0,
  samples: List<Sample> = [],
  drops: List<Reason> = [],
  missed: Int = 0,
  qualified: List<ListedRequest> = [],  // In the order that they returned.
}

data Waiting { probe: Text, key: List<Int>, value: Int }

data Matches { count: Int = 0, showable: List<ListedEvent> = [] }

data Call {
  name: Text,
  entered_at: Time,
  arguments: List<Int>,
  is_remembered: Bool,
  waiting: List<Waiting> = [],

  // For each probe that was attached when the call began, what has matched since.
  matches: Map<Text, Matches> = Map(),
}

data Thread { stack: List<Call> = [], variables: Map<Text, Int?> = Map() }

pub type Plain {
  functions: List<Text>,
  limits: Limits,
  threads: Map<Int, Thread>,
  pub readonly probes: Map<Text, PlainProbe>,
  last_sequence: Int? = none,
  last_times: Map<Int, Time> = Map(),  // By thread, where there's one to compare with.
  pub readonly missed: Int = 0,
}

pub fn Plain.new(functions: [Text], limits: Limits) -> Plain {
  Plain { functions: copy functions, limits, threads: Map(), probes: Map() }
}

pub fn Plain.attach(edit self, name: Str, probe: Asked) { @probes[name] = PlainProbe { probe } }

pub fn Plain.detach(edit self, name: Str) -> PlainProbe {
  var last = copy @probes[name]
  last.drops.grow_by(@held(name), :never_judged)
  @probes.retain((other, _) => other != name)

  named = @probes.values().flat_map(each => variables_of(each.probe))
  still_set = @probes.values().flat_map(each => variables_set_by(each.probe))
  abandoned = variables_set_by(last.probe).filter(variable => not still_set.has(variable))
  for _, edit thread in @threads {
    thread.variables.retain((variable, _) => named.has(variable) and not abandoned.has(variable))
    for edit call in thread.stack {
      call.waiting.retain(event => event.probe != name)
      call.matches.swap_remove(name)
      if not @probes.any((_, each) => needs(each.probe, call.name)) { call.is_remembered = false }
    }
  }

  last
}

// The events that are waiting go on waiting, and are all that the probe has matched from here on.
pub fn Plain.restart(edit self, name: Str) -> PlainProbe {
  so_far = copy @probes[name]
  @probes[name] = PlainProbe { probe: so_far.probe, matched: @held(name) }
  so_far
}

pub fn Plain.held(self, name: Str) -> Int {
  @threads.values()
    .sum(thread => thread.stack.sum(call => call.waiting.count(event => event.probe == name)))
}

pub fn Plain.observe(edit self, event: Event) {
  if @last_sequence is some(last) and event.sequence != last + 1 {
    gap = max(event.sequence - last - 1, 0)
    @missed += gap
    for _, edit probe in @probes { probe.missed += gap }
    @forget_threads()
  }

  if @last_times.get(event.thread) is some(last) and event.time < last { @forget_threads() }
  if event.thread < @limits.threads { @last_times[event.thread] = event.time }
  if event.kind is :thread_ended { @last_times.swap_remove(event.thread) }

  @last_sequence = event.sequence
  name = copy @functions[event.function]
  match event.kind {
    :thread_started => @threads[event.thread] = Thread {}
    :entered => {
      @set_stack_size(event.thread, event.depth)
      is_remembered =
        @lack_of_room(event) is none and @probes.any((_, each) => needs(each.probe, name))
      call = Call {
        name,
        entered_at: event.time,
        arguments: copy event.registers[..],
        is_remembered,
        matches: Map.of(@probes.keys(), probe => (probe, Matches {})),
      }

      @threads[event.thread].stack.push(call)
      @fire_all(event)
    }
    :returned(_) => {
      @set_stack_size(event.thread, event.depth + 1)
      @fire_all(event)
      for waiting in copy @innermost(event).waiting { @judge(waiting, event) }
      for probe, matches in copy @innermost(event).matches { @consider(probe, matches, event) }
      @threads[event.thread].stack.pop()
    }
    :thread_ended => @set_stack_size(event.thread, 0)
  }
}

// Removes the calls that ended unseen, and adds those that began unseen.
fn Plain.set_stack_size(edit self, thread: Int, size: Int) {
  edit stack = @threads.get_or_insert(thread, Thread {}).stack
  stack.grow_to(size, Call { name: "", entered_at: 0, arguments: [], is_remembered: false })
  for call in stack.split_off(size) {
    for waiting in call.waiting { @probes[waiting.probe].drops.push(:never_judged) }
  }
}

fn Plain.forget_threads(edit self) {
  @last_times.clear()
  named = @probes.values().flat_map(each => variables_of(each.probe))
  for thread in 0..@limits.threads {
    @set_stack_size(thread, 0)
    for variable in named { @threads[thread].variables[variable] = none }
  }
}

fn Plain.innermost(self, event: Event) -> Call {
  @threads[event.thread].stack.last() else panic("no call")
}

fn Plain.lack_of_room(self, event: Event) -> Reason? {
  if event.thread >= @limits.threads { return :too_many_threads }
  remembered = @threads[event.thread].stack.count(call => call.is_remembered)
  if remembered >= @limits.open_calls { :too_many_calls } else { none }
}

fn Plain.fire_all(edit self, event: Event) {
  for name in @probes.keys() {
    probe = copy @probes[name].probe
    if (probe.edge is :on_entry) != (event.kind is :entered) { continue }
    if probe.function is some(only) and only != @functions[event.function] { continue }

    matched = @probes[name].matched
    @fire(name, probe, event) catch reason {
      @probes[name].drops.push(reason)
      for (variable, _) in probe.sets { @threads[event.thread].variables[variable] = none }
    }

    for edit call in @threads[event.thread].stack {
      if edit call.matches.get(name) is some(matches) {
        matches.count += @probes[name].matched - matched
      }
    }
  }
}

fn Plain.fire(edit self, name: Str, probe: Asked, event: Event) fails Reason {
  @probes[name].matched += 1
  if probe.filters.any(filter => @value(filter, event) == 0) {
    @probes[name].matched -= 1
    return
  }

  key = probe.keys.map(each => @value(each, event))
  value = if probe.histograms.first() is some((wanted, _)) { @value(wanted, event) } else { 0 }

  if probe.sets.first() is some((variable, wanted)) {
    setting = @value(wanted, event)
    if event.thread >= @limits.threads { fail :too_many_threads }
    @threads[event.thread].variables[variable] = setting
    @probes[name].sets += 1
  } else if probe.conditions.first() is some((awaited, _)) {
    given = event.callers.map(each => @functions[each]) + [@functions[event.function]]
    if event.callers.size >= event.depth and not given.has(awaited) { fail :no_request }

    stack = copy @threads[event.thread].stack
    request = stack.find_where(call => call.is_remembered and call.name == awaited) else {
      fail @lack_of_room(event) else :no_request
    }

    if event.callers.find_where(each => @functions[each] == awaited) is some(outermost)
        and outermost != request {
      fail :no_request
    }

    if event.callers.size < event.depth { fail :no_callers }
    @show(name, key, if probe.histograms.is_empty() { none } else { value }, event)

    used = stack.sum(call => call.waiting.sum(waiting => words(@probes[waiting.probe].probe)))
    if used + words(probe) > @limits.held_words { fail :hold_full }
    @threads[event.thread].stack[request].waiting.push(Waiting { probe: name, key, value })
  } else {
    @probes[name].count(Sample { key, value, core: event.core })
  }
}

fn Plain.judge(edit self, waiting: Waiting, event: Event) {
  conditions = copy @probes[waiting.probe].probe.conditions
  {
    if conditions.any(((_, condition)) => @value(condition, event) == 0) {
      @probes[waiting.probe].discarded += 1
    } else {
      @probes[waiting.probe].count(Sample {
        key: waiting.key,
        value: waiting.value,
        core: event.core,
      })
    }
  } catch reason {
    @probes[waiting.probe].drops.push(reason)
  }
}

// The event is about to be held, or dropped as hold_full.
fn Plain.show(edit self, name: Str, key: [Int], value: Int?, event: Event) {
  wanted = @probes[name].probe.keys
  labels = List.filled_by(key.size, at => {
    if wanted[at] is :fact(:function) { @functions[event.function] } else { "{key[at]}" }
  })

  for depth, edit call in @threads[event.thread].stack {
    edit matches = call.matches.get(name) else continue
    matches.showable.push(ListedEvent {
      after: event.time - call.entered_at,
      depth: event.depth - depth,
      function: @functions[event.function],
      key,
      labels,
      value,
    })
  }
}

// Whether the call that's returning qualifies for this probe's list.
fn Plain.consider(edit self, name: Str, matches: Matches, event: Event) {
  probe = copy @probes[name].probe
  (_, most_events) = probe.lists.first() else return
  outermost = @threads[event.thread].stack.find_where(call => call.name == probe.conditions[0].0)
  if outermost != event.depth or matches.showable.is_empty() { return }
  for (_, condition) in probe.conditions {
    if (@value(condition, event) catch _ { return }) == 0 { return }
  }

  (start, events) = (@innermost(event).entered_at, matches.showable.first_items(most_events))
  @probes[name].qualified.push(ListedRequest {
    thread: event.thread,
    start,
    elapsed: event.time - start,
    events,
    not_shown: matches.count - events.size,
  })
}

// The sort is stable, so ties stay in the order that they returned.
pub fn PlainProbe.slowest(self) -> List<ListedRequest> {
  (requests, _) = @probe.lists.first() else return []
  copy @qualified.sorted_by(request => -request.elapsed).first_items(requests)
}

fn PlainProbe.count(edit self, sample: Sample) fails Reason {
  keys = Set.of(@samples.map(each => each.key))
  if not keys.has(sample.key) and keys.size >= (@probe.rooms.last() else 256) { fail :table_full }
  @samples.push(sample)
}

fn Plain.value(self, value: Value, event: Event) -> Int fails Reason {
  match value {
    :number(n) => n
    :fact(:time) => event.time
    :fact(:core) => event.core
    :fact(:thread) => event.thread
    :fact(:function) => event.function
    :fact(:depth) => @threads[event.thread].stack.size - 1
    :fact(:return_value) => if event.kind is :returned(n) { n } else { panic("not a return") }
    :register(index) => event.registers[index]
    :argument(index) if event.kind is :entered => event.registers[index]
    :argument(index) => @remembered_call(event).arguments[index]
    :elapsed => event.time - @remembered_call(event).entered_at
    :variable(name, initial) => {
      if event.thread >= @limits.threads { fail :too_many_threads }
      variables = @threads[event.thread].variables
      if variables.has(name) {
        variables[name] else fail :lost_variable
      } else {
        initial else fail :unset_variable
      }
    }
    :load(width, address) => event.memory.load(@value(address, event), width) else fail :bad_address
    :apply(a, operator, b) =>
      operator.apply(@value(a, event), @value(b, event)) else fail :bad_arithmetic
    :choose(condition, a, b) => @value(if @value(condition, event) != 0 { a } else { b }, event)
  }
}

fn Plain.remembered_call(self, event: Event) -> Call fails Reason {
  call = @innermost(event)
  if not call.is_remembered { fail @lack_of_room(event) else :entry_not_seen }
  call
}

fn words(probe: Asked) -> Int { 2 + probe.keys.size + probe.histograms.size }

fn needs(probe: Asked, function: Str) -> Bool {
  if probe.conditions.any(((request, _)) => request == function) { return true }
  is_here = probe.edge is :on_return and (probe.function else function) == function
  is_here and leaves_of(probe).any(leaf => leaf is :elapsed | :argument(_))
}

fn variables_of(probe: Asked) -> List<Text> {
  var all = leaves_of(probe)
  for (_, condition) in probe.conditions { all.append(leaves(condition)) }
  for (name, _) in probe.sets { all.push(:variable(name, none)) }
  all.filter_map(leaf => if leaf is :variable(name, _) { some(copy name) } else { none })
}

fn variables_set_by(probe: Asked) -> List<Text> { probe.sets.map(((name, _)) => name) }

fn leaves_of(probe: Asked) -> List<Value> {
  var all = probe.filters + probe.keys
  for (value, _) in probe.histograms { all.push(value) }
  for (_, value) in probe.sets { all.push(value) }
  all.flat_map(value => leaves(value))
}

fn leaves(value: Value) -> List<Value> {
  match value {
    :load(_, address) => leaves(address)
    :apply(a, _, b) => leaves(a) + leaves(b)
    :choose(a, b, c) => leaves(a) + leaves(b) + leaves(c)
    else => [value]
  }
}
