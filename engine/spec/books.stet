// All that a probe has gathered, and how one event ought to change that. Only proofs use this.

import ../bytecode { Outcome }
import ../held { HeldEvent }
import ../ledger { Fate, Ledger }
import ../totals { Shape }
import ./samples { Sample, has_room_for }

pub spec data Books {
  matched: Int,
  counted: Int,
  discarded: Int,
  held: Int,
  drops: List<Int>,  // By reason.
  samples: List<Sample>,
}

pub spec fn books_of(ledger: Ledger, samples: [Sample]) -> Books {
  Books {
    matched: ledger.matched,
    counted: ledger.counted,
    discarded: ledger.discarded,
    held: ledger.held,
    drops: ledger.drops_by_reason(),
    samples,
  }
}

pub spec fn Books.are_blank(self) -> Bool {
  @matched == 0
    and @counted == 0
    and @discarded == 0
    and @held == 0
    and @drops.all(count => count == 0)
    and @samples.is_empty()
}

// They have this many held events, and nothing else.
pub spec fn Books.have_only_held(self, count: Int) -> Bool {
  @matched == count and @held == count and Books { ..self, matched: 0, held: 0 }.are_blank()
}

pub spec fn Books.plus(self, count: Int, fate: Fate) -> Books {
  match fate {
    :counted => Books { ..self, counted: @counted + count }
    :discarded => Books { ..self, discarded: @discarded + count }
    :held => Books { ..self, held: @held + count }
    :dropped(reason) => {
      so_far = @drops.get(Int(reason)) else return self
      Books { ..self, drops: @drops.with_item_at(Int(reason), so_far + count) }
    }
  }
}

pub spec fn Books.with_match(self) -> Books { Books { ..self, matched: @matched + 1 } }

// The sample goes in a table with room for this many rows, or is reported.
pub spec fn Books.tallied(self, sample: Sample, rows: Int) -> Books {
  if has_room_for(@samples, sample.key, rows) {
    Books { ..@plus(1, :counted), samples: @samples + [sample] }
  } else {
    @plus(1, :dropped(:table_full))
  }
}

// A held event gets its final fate.
pub spec fn Books.settled(self, verdict: Outcome, sample: Sample, rows: Int) -> Books {
  rest = @plus(-1, :held)
  match verdict {
    :passed => rest.tallied(sample, rows)
    :rejected => rest.plus(1, :discarded)
    :dropped(reason) => rest.plus(1, :dropped(reason))
  }
}

pub spec fn Books.settled_all(
  self,
  verdict: Outcome,
  events: [HeldEvent],
  core: Int,
  shape: Shape,
) -> Books {
  claim result.matched == @matched and result.held == @held - events.size
  claim if verdict is not :passed { result.samples == @samples }

  last = events.last() else return self
  @settled_all(verdict, events[..events.size - 1], core, shape)
    .settled(verdict, shape.sample(core, last.results), shape.max_groups)
}

// This many held events will never be judged.
pub spec fn Books.abandoned(self, count: Int) -> Books {
  @plus(-count, :held).plus(count, :dropped(:never_judged))
}
