// A probe that has been compiled, and what it has gathered.

import ../events { Event, Layout }
import ../words { is_word }
import ./books { Books }
import ./bytecode { Outcome, Slots }
import ./held { HeldEvent }
import ./ledger { Fate, Ledger, Reason }
import ./meaning { Answer }
import ./plan { Plan }
import ./samples { are_rows_of, is_row_of, with_key }
import ./snapshot { Table }
import ./threads { Setting, Thread }
import ./totals { Row, Totals }

internal type Attached {
  internal readonly plan: Plan,
  internal readonly charge: Size,  // The bytes that were taken from the allowance for it.
  internal readonly totals: Totals,
  internal readonly ledger: Ledger,

  // What `judge` made of the request that's now returning.
  internal readonly verdict: Outcome = :rejected,
}
  claim @totals.shape == @plan.shape

  // The events that the ledger calls counted are those in the table, if the probe has one.
  claim @totals.samples.size == if @plan.sets is none { @ledger.counted } else { 0 }

internal spec fn plans_of(probes: [Attached]) -> [Plan] { probes.map(probe => probe.plan) }

internal spec fn requests_of(probes: [Attached]) -> [Size?] {
  probes.map(probe => probe.plan.request)
}

// They differ only in what they've gathered.
internal spec fn are_same_probes(probes: [Attached], before: [Attached]) -> Bool {
  probes.size == before.size and every position, probe in probes {
    identical(probe.plan, before[position].plan) and probe.charge == before[position].charge
  }
}

internal spec fn Attached.books(self) -> Books {
  Books {
    matched: @ledger.matched,
    counted: @ledger.counted,
    discarded: @ledger.discarded,
    held: @ledger.held,
    drops: @ledger.drops_by_reason(),
    samples: @totals.samples,
  }
}

// An event that isn't rejected is entered once, with one fate. `obstacle` is why its thread has no
// room for it, if the probe sets a variable or holds its events.
internal spec fn books_after(
  books: Books,
  plan: Plan,
  answer: Answer,
  core: Int,
  obstacle: Reason?,
) -> Books {
  entered = books.with_match()
  match answer {
    :rejected => books
    :dropped(reason) => entered.plus(1, :dropped(reason))
    :passed(_) if obstacle is some(reason) => entered.plus(1, :dropped(reason))
    :passed(_) if plan.sets is not none => entered.plus(1, :counted)
    :passed(_) if plan.request is not none => entered.plus(1, :held)
    :passed(results) => entered.tallied(plan.shape.sample(core, results), plan.shape.max_groups)
  }
}

internal spec fn obstacle_for(plan: Plan, thread: Thread) -> Reason? {
  if plan.request is some(request) {
    thread.state().obstacle_to_holding(request, plan.shape.result_count())
  } else if plan.sets is not none and not thread.has_room {
    :too_many_threads
  } else {
    none
  }
}

internal spec fn variables_after(variables: [Setting], plan: Plan, answer: Answer) -> [Setting] {
  number = plan.sets else return variables
  if number >= variables.size { return variables }
  match answer {
    :rejected => variables
    :passed([value]) if is_word(value) => variables.with_item_at(number, :known(value))
    else => variables.with_item_at(number, :lost)
  }
}

internal fn Attached.new(take plan: Plan, charge: Size) -> Attached {
  Attached { totals: Totals(plan.shape), ledger: ledger.new(), plan, charge }
}

// `position` is this probe's own, in the tracer's list.
internal fn Attached.fire(
  edit self,
  position: Size,
  event: Event,
  edit thread: Thread,
  edit slots: Slots,
) {
  spec plan = old @plan
  spec answer = plan.answer(event, (old thread).state().scene(event))
  spec obstacle = obstacle_for(plan, old thread)
  spec is_its_edge = (plan.edge is :on_entry) == (event.kind is :entered)

  claim if is_its_edge {
    @books() == books_after((old self).books(), plan, answer, event.core, obstacle)
  }

  claim if is_its_edge {
    thread.variables == variables_after(old thread.variables, plan, answer)
  }

  claim if is_its_edge {
    thread.held.events()
      == (old thread).held.events()
        + if answer is :passed(results) and plan.request is not none and obstacle is none {
          [HeldEvent { probe: position, results }]
        } else {
          []
        }
  }

  claim every requests: List<Size?> {
    if (old thread).waits_for(requests)
        and position < requests.size
        and requests[position] == plan.request {
      thread.waits_for(requests)
    }
  }

  fate = match @plan.run(event, thread, edit slots) {
    :rejected => return
    :dropped(reason) => {
      // The old value would put later events under the wrong key.
      if @plan.sets is some(variable) { thread.set_variable(variable, :lost) }
      Fate.dropped(reason)
    }
    :passed => act(@plan, position, event, edit thread, edit @totals, slots)
  }

  @ledger.add(fate)
}

inline fn act(
  plan: Plan,
  position: Size,
  event: Event,
  edit thread: Thread,
  edit totals: Totals,
  slots: Slots,
) -> Fate {
  if plan.sets is some(variable) {
    if thread.set_variable(variable, :known(slots[0])) {
      :counted
    } else {
      :dropped(:too_many_threads)
    }
  } else if plan.request is some(request) {
    results = slots[..plan.shape.result_count()]
    if thread.hold(request, position, results) is some(reason) { :dropped(reason) } else { :held }
  } else {
    tally(edit totals, event.core, slots)
  }
}

// Decides, at a request's return, what `settle` will do with the events that were held for it.
internal fn Attached.judge(edit self, event: Event, thread: Thread, edit slots: Slots) {
  claim if event.kind is :returned(_) {
    @verdict == @plan.verdict(event, thread.state().scene(event))
  }

  claim @books() == (old self).books()

  @verdict = @plan.judge(event, thread, edit slots)
}

internal fn Attached.settle(edit self, core: Size, results: [Int]) {
  require @plan.sets is none
  spec sample = (old @plan).shape.sample(core, results)

  // Only a request that passed its test can put a held event in the table.
  claim if @verdict is not :passed { identical(@totals, old @totals) }
  claim @books() == (old self).books().settled(@verdict, sample, @plan.shape.max_groups)

  fate = match @verdict {
    :passed => tally(edit @totals, core, results)
    :rejected => :discarded
    :dropped(reason) => :dropped(reason)
  }

  @ledger.settle(fate)
}

// Reports that a held event will never be judged.
internal fn Attached.abandon(edit self) {
  claim @books() == (old self).books().abandoned(1)

  @ledger.settle(:dropped(:never_judged))
}

fn tally(edit totals: Totals, core: Size, results: [Int]) -> Fate {
  if totals.add(core, results) { :counted } else { :dropped(:table_full) }
}

internal fn Attached.table(self, layout: Layout) -> Table {
  claim @is_shown_by(result)

  var rows = @totals.rows()
  spec plain = rows
  for at, edit row in rows {
    invariant rows.size == plain.size
    invariant every other in 0..rows.size {
      rows[other] == Row { ..plain[other], labels: rows[other].labels }
    }

    row.labels = @plan.labels(row.key, layout)
  }

  prove rows.map(row => row.key) == plain.map(row => row.key)
  prove rows.map(row => row.count) == plain.map(row => row.count)
  prove every at in 0..rows.size {
    is_row_of(rows[at], with_key(@totals.samples, rows[at].key), @plan.shape)
  } by {
    prove is_row_of(plain[at], with_key(@totals.samples, plain[at].key), @plan.shape)
  }

  Table {
    name: @plan.name,
    titles: @plan.columns.map(column => column.title),
    rows,
    ledger: @ledger,
  }
}

// The table has this probe's ledger, and rows that add up to the events that the ledger counted.
internal spec fn Attached.is_shown_by(self, shown: Table) -> Bool {
  shown.name == @plan.name
    and identical(shown.ledger, @ledger)
    and are_rows_of(shown.rows, @totals.samples, @plan.shape)
    and (@plan.sets is not none or shown.rows.sum(row => row.count) == shown.ledger.counted)
}

internal proof fn nothing_else_differs(probes: [Attached], before: [Attached]) {
  require are_same_probes(probes, before)
  claim plans_of(probes) == plans_of(before) and requests_of(probes) == requests_of(before)
  claim probes.sum(probe => probe.charge) == before.sum(probe => probe.charge)

  if probes.size > 0 { nothing_else_differs(probes[1..], before[1..]) }
}
