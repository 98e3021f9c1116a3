// A probe that has been compiled, and what it has gathered.

import ../events { Event, Layout }
import ./bytecode { Outcome, Slots }
import ./ledger { Fate, Ledger }
import ./plan { Plan }
import ./row_index { RowIndex }
import ./slowest { Slowest }
import ./snapshot { Table }
import ./spec/books { Books, books_of }
import ./spec/listing { Listing, is_list_of }
import ./spec/rules {
  books_after_firing, fires_on, listing_after_firing, listing_after_mark, requests_in,
  state_after_firing,
}
import ./spec/samples { are_rows_of, is_row_of, with_key }
import ./threads { Thread }
import ./totals { Row, Totals }

internal type Attached {
  internal readonly plan: Plan,
  internal readonly charge: Size,  // The bytes that were taken from the allowance for it.

  // The tracer's count of missed events when this was attached or last restarted, so a gap needn't
  // visit each probe.
  internal readonly missed_before: Int,

  internal readonly totals: Totals,
  internal readonly ledger: Ledger,
  list: Slowest?,

  // What `judge` made of the request that's now returning.
  internal readonly verdict: Outcome = :rejected,
}
  claim @totals.shape == @plan.shape
  claim if @list is some(kept) { @plan.list_size == kept.size } else { @plan.list_size is none }

  // The events that the ledger calls counted are those in the table, if the probe has one.
  claim @totals.samples.size == if @plan.sets is none { @ledger.counted } else { 0 }

internal spec fn plans_of(probes: [Attached]) -> [Plan] { probes.map(probe => probe.plan) }

internal spec fn requests_of(probes: [Attached]) -> [Size?] {
  claim result == requests_in(plans_of(probes))

  probes.map(probe => probe.plan.request)
}

// They differ only in what they've gathered.
internal spec fn are_same_probes(probes: [Attached], before: [Attached]) -> Bool {
  probes.size == before.size and every position, probe in probes {
    identical(probe.plan, before[position].plan)
      and probe.charge == before[position].charge
      and probe.missed_before == before[position].missed_before
  }
}

internal spec fn Attached.books(self) -> Books { books_of(@ledger, @totals.samples) }

internal spec fn Attached.listing(self) -> Listing {
  if @list is some(kept) { kept.listing() } else { Listing { drafts: [], qualified: [] } }
}

internal spec fn have_same_lists(probes: [Attached], before: [Attached]) -> Bool {
  probes.size == before.size
    and every position, probe in probes { probe.listing() == before[position].listing() }
}

// `threads` is how many the tracer remembers.
internal fn Attached.new(
  take plan: Plan,
  charge: Size,
  missed_before: Int,
  threads: Size,
) -> Attached {
  claim identical(result.plan, plan) and result.charge == charge
  claim result.books().are_blank() and result.missed_before == missed_before
  claim result.listing().is_blank(if plan.list_size is none { 0 } else { threads })

  list = plan.list_size.map(size => Slowest(size, plan.shape.result_count(), threads))
  Attached { totals: Totals(plan.shape), ledger: ledger.new(), list, plan, charge, missed_before }
}

// `position` is this probe's own, in the tracer's list.
internal fn Attached.fire(
  edit self,
  position: Size,
  event: Event,
  edit thread: Thread,
  edit slots: Slots,
) {
  spec plan = old @plan
  spec before = (old thread).state()

  proved require fires_on(plan, event)
  claim @books() == books_after_firing((old self).books(), plan, before, event)
  claim @listing() == listing_after_firing((old self).listing(), plan, before, event)
  claim thread.state() == state_after_firing(before, plan, position, event)
  claim every requests: List<Size?> {
    if (old thread).waits_for(requests)
        and position < requests.size
        and requests[position] == plan.request {
      thread.waits_for(requests)
    }
  }

  fate = match @plan.run(event, thread, edit slots) {
    :rejected => return
    :dropped(reason) => {
      // The old value would put later events under the wrong key.
      if @plan.sets is some(variable) { thread.set_variable(variable, :lost) }
      Fate.dropped(reason)
    }
    :passed => act(@plan, position, event, edit thread, edit @totals, slots)
  }

  @ledger.add(fate)
  if edit @list is some(list) { list.note(event, fate, slots[..@plan.shape.result_count()]) }
}

inline fn act(
  plan: Plan,
  position: Size,
  event: Event,
  edit thread: Thread,
  edit totals: Totals,
  slots: Slots,
) -> Fate {
  if plan.sets is some(variable) {
    if thread.set_variable(variable, :known(slots[0])) {
      :counted
    } else {
      :dropped(:too_many_threads)
    }
  } else if plan.request is some(request) {
    results = slots[..plan.shape.result_count()]
    if thread.hold(request, event, position, results) is some(reason) {
      :dropped(reason)
    } else {
      :held
    }
  } else {
    tally(edit totals, event.core, slots)
  }
}

// Tells the list, if there is one, that this event begins or ends one of the probe's requests.
internal fn Attached.mark_request(edit self, event: Event, thread: Thread, edit slots: Slots) {
  proved require event.kind is :entered | :returned(_)
  proved require @plan.request == event.function, thread.state().is_at_request(event)
  claim @listing() == listing_after_mark((old self).listing(), @plan, thread.state(), event)

  edit list = @list else return
  if event.kind is :entered {
    list.begin(event)
  } else {
    list.end(event, @plan.judge(event, thread, edit slots) is :passed)
  }
}

// Decides, at a request's return, what `settle` will do with the events that were held for it.
internal fn Attached.judge(edit self, event: Event, thread: Thread, edit slots: Slots) {
  proved require event.kind is :returned(_)
  claim @verdict == @plan.verdict(event, thread.state().scene(event))

  claim @books() == (old self).books()

  @verdict = @plan.judge(event, thread, edit slots)
}

internal fn Attached.settle(edit self, core: Size, results: [Int]) {
  require @plan.sets is none
  spec sample = (old @plan).shape.sample(core, results)

  // Only a request that passed its test can put a held event in the table.
  claim if @verdict is not :passed { identical(@totals, old @totals) }
  claim @books() == (old self).books().settled(@verdict, sample, @plan.shape.max_groups)

  fate = match @verdict {
    :passed => tally(edit @totals, core, results)
    :rejected => :discarded
    :dropped(reason) => :dropped(reason)
  }

  @ledger.settle(fate)
}

// Reports that a held event will never be judged.
internal fn Attached.abandon(edit self) {
  claim @books() == (old self).books().abandoned(1)

  @ledger.settle(:dropped(:never_judged))
}

internal fn Attached.abandon_all(edit self) {
  claim @books() == (old self).books().abandoned(max(old @ledger.held, 0))

  for done in 0..@ledger.held {
    invariant @books() == (old self).books().abandoned(done)

    @abandon()
  }
}

// Starts again from nothing but the events that are held. `missed_so_far` is the tracer's count of
// missed events.
internal fn Attached.restart(edit self, missed_so_far: Int) {
  claim never allocates
  claim identical(@plan, old @plan) and @charge == old @charge and @missed_before == missed_so_far
  claim @books().have_only_held(old @ledger.held)
  claim @listing() == (old self).listing().restarted()

  @totals.clear()
  @ledger.restart()
  if edit @list is some(list) { list.clear() }
  @missed_before = missed_so_far
}

fn tally(edit totals: Totals, core: Size, results: [Int]) -> Fate {
  if totals.add(core, results) { :counted } else { :dropped(:table_full) }
}

// `missed_so_far` is the tracer's count of missed events.
internal fn Attached.table(self, layout: Layout, missed_so_far: Int) -> Table {
  claim is_table_of(result, @plan, @books())
  claim @has_listed(result, layout)
  claim result.missed_events == missed_so_far - @missed_before

  var rows = @totals.rows()
  for edit row in rows { row.labels = @plan.labels(row.key, layout) }

  prove every at in 0..rows.size {
    is_row_of(rows[at], with_key(@totals.samples, rows[at].key), @plan.shape)
  }

  Table {
    name: @plan.name,
    titles: @plan.columns.map(column => column.title),
    index: RowIndex(rows),
    rows,
    ledger: @ledger,
    missed_events: missed_so_far - @missed_before,
    slowest: @list?.requests(@plan, layout) else [],
  }
}

// The table has this probe's slowest requests, or none if the probe has no list.
internal spec fn Attached.has_listed(self, shown: Table, layout: Layout) -> Bool {
  size = @plan.list_size else return shown.slowest.is_empty()
  is_list_of(shown.slowest, @listing().qualified, size, @plan.shape.key_width, layout)
}

// The table has the ledger of these books, and rows that add up to the events that it counted.
internal spec fn is_table_of(shown: Table, plan: Plan, books: Books) -> Bool {
  shown.name == plan.name
    and books_of(shown.ledger, books.samples) == books
    and are_rows_of(shown.rows, books.samples, plan.shape)
    and (plan.sets is not none or shown.rows.sum(row => row.count) == shown.ledger.counted)
}

internal proof fn nothing_else_differs(probes: [Attached], before: [Attached]) {
  require are_same_probes(probes, before)
  claim plans_of(probes) == plans_of(before) and requests_of(probes) == requests_of(before)
  claim probes.sum(probe => probe.charge) == before.sum(probe => probe.charge)

  if probes.size > 0 { nothing_else_differs(probes[1..], before[1..]) }
}
