// The events that one thread is holding until their requests end, oldest first.

part proofs/held

// A record is its probe's position, the number of results, and then the results.
const header_words = 2

internal type Held { words: List<Int>, internal readonly used: Size }
  claim @used <= @words.size and are_records(@words[..@used])

internal spec data HeldEvent { probe: Size, results: List<Int> }

internal spec fn Held.events(self) -> [HeldEvent] { @events_before(@used) }

internal spec fn Held.events_before(self, at: Int) -> [HeldEvent] {
  if 0 <= at <= @words.size { events_in(@words[..at]) } else { [] }
}

// A mark is where a record starts or ends.
internal spec fn Held.is_mark(self, at: Int) -> Bool {
  0 <= at <= @used and are_records(@words[..at])
}

// Whether the records before this mark are as they were.
internal spec fn Held.is_same_before(self, before: Held, end: Int) -> Bool {
  @room() == before.room() and every at in 0..=end {
    if before.is_mark(at) {
      @is_mark(at) and @events_before(at) == before.events_before(at)
    }
  }
}

internal spec fn Held.room(self) -> Int { @words.size }

internal spec fn words_for(results: Int) -> Int { header_words + results }

internal fn Held.new(words: Size) -> Held {
  claim result.events().is_empty()

  Held { words: List.filled(words, 0), used: 0 }
}

// Returns false if there's no room.
internal inline fn Held.add(edit self, probe: Size, results: [Int]) -> Bool {
  spec taken = (old self).events().sum(event => words_for(event.results.size))

  claim result == (taken + words_for(results.size) <= @room())
  claim @events() == (old self).events() + if result { [HeldEvent { probe, results }] } else { [] }
  claim @is_same_before(old self, old @used)

  proof records_fill(@words[..@used])
  end = @used + header_words + results.size
  if end > @words.size { return false }

  spec before = @words[..@used]
  @words[@used] = probe
  @words[@used + 1] = results.size
  @words[@used + header_words..end].copy_from(results)
  proof add_record(before, @words[@used..end])
  @used = end
  true
}

// One record, and the mark after it.
internal data Record { probe: Size, results: [Int], end: Size }

internal inline fn Held.record_at(self, at: Size) -> Record {
  from self
  proved require @is_mark(at) and at < @used
  claim at < result.end and @is_mark(result.end)
  claim @events_before(result.end)
    == @events_before(at) + [HeldEvent { probe: result.probe, results: result.results }]
  claim @events_before(result.end).is_prefix_of(@events())

  end = at + header_words + @words[at + 1]
  proof next_record(@words[..@used], at)
  proof split_records(@words[..@used], end)
  Record { probe: @words[at], results: @words[at + header_words..end], end }
}

// From the mark `start` on, it lets go of the events whose probes don't pass the test.
internal inline fn Held.retain(edit self, start: Size, is_kept: fn(Size) -> Bool) {
  spec earlier = (old self).events_before(start)

  proved require @is_mark(start)
  claim earlier.is_prefix_of((old self).events())
  claim @events()
    == earlier + (old self).events()[earlier.size..].filter(event => is_kept(event.probe))
  claim @is_same_before(old self, start)

  spec all = @words[..@used]
  proof split_records(all, start)
  var from = start, to = start
  while from < @used {
    invariant start <= to <= from <= @used and @used == all.size and @words.size == old @words.size
    invariant @words[..start] == all[..start] and @words[from..@used] == all[from..]
    invariant are_records(all[..from]) and are_records(@words[..to])
    invariant earlier.is_prefix_of(events_in(all[..from]))
    invariant events_in(@words[..to])
      == earlier + events_in(all[..from])[earlier.size..].filter(event => is_kept(event.probe))

    size = header_words + @words[from + 1]
    proof next_record(all, from)
    if is_kept(@words[from]) {
      spec kept = @words[..to]
      @words.copy_items(from, to, size)
      prove @words[..to + size] == kept + all[from..from + size]
      proof add_record(kept, all[from..from + size])
      to += size
    }

    from += size
  }

  prove every at in 0..=start { @words[..at] == (old @words)[..at] }
  @used = to
}

// Moves the events of the probes after this one down a position.
internal fn Held.renumber(edit self, removed: Size) {
  claim @events() == (old self).events().map(event => event.renumbered(removed))
  claim @room() == (old self).room()

  spec all = @words[..@used]
  var at = 0
  while at < @used {
    invariant @words[at..@used] == all[at..]
    invariant events_in(@words[..at])
      == events_in(all[..at]).map(event => event.renumbered(removed))

    end = at + header_words + @words[at + 1]
    proof next_record(all, at)
    spec done = @words[..at]
    if @words[at] > removed { @words[at] -= 1 }
    prove @words[at + header_words..end] == all[at + header_words..end]
    proof add_record(done, @words[at..end])
    at = end
  }
}

internal spec fn HeldEvent.renumbered(self, removed: Size) -> HeldEvent {
  if @probe > removed { HeldEvent { ..self, probe: Size(@probe - 1) } } else { self }
}
