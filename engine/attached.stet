// A probe that has been compiled, and what it has gathered.

import ../events { Event, Layout }
import ./bytecode { Outcome, Slots }
import ./ledger { Fate, Ledger }
import ./plan { Plan }
import ./samples { are_rows_of, is_row_of, with_key }
import ./snapshot { Table }
import ./threads { Thread }
import ./totals { Row, Totals }

internal type Attached {
  internal readonly plan: Plan,
  internal readonly charge: Size,  // The bytes that were taken from the allowance for it.
  internal readonly totals: Totals,
  internal readonly ledger: Ledger,

  // What `judge` made of the request that's now returning.
  internal readonly verdict: Outcome = :rejected,
}
  claim @totals.shape == @plan.shape

  // The events that the ledger calls counted are those in the table, if the probe has one.
  claim @totals.samples.size == if @plan.sets is none { @ledger.counted } else { 0 }

internal fn Attached.new(take plan: Plan, charge: Size) -> Attached {
  Attached { totals: Totals(plan.shape), ledger: ledger.new(), plan, charge }
}

// `position` is this probe's own, in the tracer's list.
internal fn Attached.fire(
  edit self,
  position: Size,
  event: Event,
  edit thread: Thread,
  edit slots: Slots,
) {
  fate = match @plan.run(event, thread, edit slots) {
    :rejected => return
    :dropped(reason) => {
      // The old value would put later events under the wrong key.
      if @plan.sets is some(variable) { thread.set_variable(variable, :lost) }
      Fate.dropped(reason)
    }
    :passed => act(@plan, position, event, edit thread, edit @totals, slots)
  }

  @ledger.add(fate)
}

inline fn act(
  plan: Plan,
  position: Size,
  event: Event,
  edit thread: Thread,
  edit totals: Totals,
  slots: Slots,
) -> Fate {
  if plan.sets is some(variable) {
    if thread.set_variable(variable, :known(slots[0])) {
      :counted
    } else {
      :dropped(:too_many_threads)
    }
  } else if plan.request is some(request) {
    results = slots[..plan.shape.result_count()]
    if thread.hold(request, position, results) is some(reason) { :dropped(reason) } else { :held }
  } else {
    tally(edit totals, event.core, slots)
  }
}

// Decides, at a request's return, what `settle` will do with the events that were held for it.
internal fn Attached.judge(edit self, event: Event, thread: Thread, edit slots: Slots) {
  @verdict = @plan.judge(event, thread, edit slots)
}

internal fn Attached.settle(edit self, core: Size, results: [Int]) {
  require @plan.sets is none
  spec sample = (old @plan).shape.sample(core, results)
  spec is_kept = old @verdict is :passed and (old @totals).has_room_for(sample.key)

  // Only a request that passed its test can put a held event in the table.
  claim if @verdict is not :passed { identical(@totals, old @totals) }
  claim @totals.samples == old @totals.samples + if is_kept { [sample] } else { [] }
  claim @ledger.has_settled(old @ledger, match old @verdict {
    :passed => if is_kept { Fate.counted } else { Fate.dropped(:table_full) }
    :rejected => Fate.discarded
    :dropped(reason) => Fate.dropped(reason)
  })

  fate = match @verdict {
    :passed => tally(edit @totals, core, results)
    :rejected => :discarded
    :dropped(reason) => :dropped(reason)
  }

  @ledger.settle(fate)
}

// Reports that a held event will never be judged.
internal fn Attached.abandon(edit self) { @ledger.settle(:dropped(:never_judged)) }

fn tally(edit totals: Totals, core: Size, results: [Int]) -> Fate {
  if totals.add(core, results) { :counted } else { :dropped(:table_full) }
}

internal fn Attached.table(self, layout: Layout) -> Table {
  claim @is_shown_by(result)

  var rows = @totals.rows()
  spec plain = rows
  for at, edit row in rows {
    invariant rows.size == plain.size
    invariant every other in 0..rows.size {
      rows[other] == Row { ..plain[other], labels: rows[other].labels }
    }

    row.labels = @plan.labels(row.key, layout)
  }

  prove rows.map(row => row.key) == plain.map(row => row.key)
  prove rows.map(row => row.count) == plain.map(row => row.count)
  prove every at in 0..rows.size {
    is_row_of(rows[at], with_key(@totals.samples, rows[at].key), @plan.shape)
  } by {
    prove is_row_of(plain[at], with_key(@totals.samples, plain[at].key), @plan.shape)
  }

  Table {
    name: @plan.name,
    titles: @plan.columns.map(column => column.title),
    rows,
    ledger: @ledger,
  }
}

// The table has this probe's ledger, and rows that add up to the events that the ledger counted.
internal spec fn Attached.is_shown_by(self, shown: Table) -> Bool {
  shown.name == @plan.name
    and identical(shown.ledger, @ledger)
    and are_rows_of(shown.rows, @totals.samples, @plan.shape)
    and (@plan.sets is not none or shown.rows.sum(row => row.count) == shown.ledger.counted)
}
