// One probe's list of its slowest requests. It has its own copy of their events, and its own room,
// so it neither needs nor changes what the threads hold.

import ../events { Event, Layout }
import ./ledger { Fate }
import ./plan { Plan }
import ./probe { ListSize }
import ./ranking { Ranking }
import ./snapshot { ListedEvent, ListedRequest }
import ./spec/listing { Listing, Qualified, is_list_of, tells }
import ./transcript { Transcript }

internal type Slowest {
  // A thread has one request at a time, since a recursive one is only its outermost call. If that's
  // cut off, its draft is left until the next begins. No other return can be taken for its own.
  drafts: List<Transcript>,

  ranking: Ranking,
  listed: List<Transcript>,  // By the ranking's slots.

  internal readonly size: ProofOnly<ListSize>,
  qualified: ProofOnly<List<Qualified>> = proof_only([]),
}
  claim @ranking.all().size == @size.requests and @listed.size == @size.requests
  claim every each in @drafts { each.room == @size.events }
  claim every each in @listed { each.room == @size.events and not each.is_open }

  // Every request that qualified was ranked, and each slot has its own request's events.
  claim @ranking.times == @qualified.map(request => request.elapsed)
  claim every place in @ranking.all() {
    not place.is_taken or @qualified.get(place.turn)?.story == @listed[place.slot].story
  }

internal spec fn Slowest.listing(self) -> Listing {
  Listing { drafts: @drafts.map(each => each.draft()), qualified: @qualified }
}

// `results` is how many the probe works out for an event.
internal fn Slowest.new(size: ListSize, results: Size, threads: Size) -> Slowest {
  claim result.size == size and result.listing().is_blank(threads)

  blank = Transcript(size.events, results)
  Slowest {
    drafts: List.filled(threads, blank),
    ranking: Ranking(size.requests),
    listed: List.filled(size.requests, blank),
    size: proof_only(size),
  }
}

internal fn bytes_needed(size: ListSize, results: Size, threads: Size) -> i128 {
  transcript.bytes_needed(threads, size.events, results)
    + ranking.bytes_needed(size.requests)
    + transcript.bytes_needed(size.requests, size.events, results)
}

internal fn Slowest.begin(edit self, entry: Event) {
  claim @listing() == (old self).listing().begun(entry)

  @drafts[entry.thread].open(entry)
}

// Takes note of an event that matched. Its results are only read if it can be shown.
internal fn Slowest.note(edit self, event: Event, fate: Fate, results: [Int]) {
  spec shown = if fate is :held | :dropped(:hold_full) { some(results) } else { none }

  claim @listing() == (old self).listing().noted(event, shown)

  edit draft = @drafts.get(event.thread) else return
  if not draft.is_open { return }
  if fate is :held | :dropped(:hold_full) { draft.add(event, results) } else { draft.leave_out() }
}

// `is_kept` says whether the request that's returning met every condition for keeping.
internal fn Slowest.end(edit self, event: Event, is_kept: Bool) {
  claim @listing() == (old self).listing().ended(event, is_kept)

  edit draft = @drafts[event.thread]
  qualifies = draft.is_open and draft.shown > 0 and is_kept
  draft.close()
  if not qualifies { return }

  elapsed = event.time - draft.start
  @qualified = proof_only(@qualified + [Qualified { story: draft.story, elapsed }])
  if @ranking.offer(elapsed) is some(slot) { swap(edit draft, edit @listed[slot]) }
}

// Empties the list. The drafts stay, so a request that's running can still be listed whole.
internal fn Slowest.clear(edit self) {
  claim @listing() == (old self).listing().restarted()

  @ranking.clear()
  @qualified = proof_only([])
}

internal fn Slowest.requests(self, plan: Plan, layout: Layout) -> List<ListedRequest> {
  claim is_list_of(result, @listing().qualified, @size, plan.shape.key_width, layout)

  @ranking.slowest_first()
    .map(place => request_in(@listed[place.slot], place.elapsed, plan, layout))
}

fn request_in(kept: Transcript, elapsed: Int, plan: Plan, layout: Layout) -> ListedRequest {
  claim result.elapsed == elapsed
    and tells(result, kept.story, kept.room, plan.shape.key_width, layout)

  events = List.filled_by(kept.shown, number => {
    line = kept.line(number)
    key = line.results[..plan.shape.key_width]
    ListedEvent {
      after: line.after,
      depth: line.depth,
      function: layout.functions[line.function],
      key,
      labels: plan.labels(key, layout),
      value: line.results.get(plan.shape.key_width),
    }
  })

  ListedRequest {
    thread: kept.thread,
    start: kept.start,
    elapsed,
    events,
    not_shown: kept.not_shown,
  }
}
