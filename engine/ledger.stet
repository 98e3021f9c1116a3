// What became of the events that matched a probe.

// Why an event was dropped.
pub table Reason   | explanation: Str {
  bad_address      | "read a bad address"
  bad_arithmetic   | "overflowed, divided by 0 or shifted too far"
  table_full       | "had a new key when the table was full"
  entry_not_seen   | "returned from a call whose entry wasn't seen"
  too_many_calls   | "had more open calls than Limits.open_calls"
  too_many_threads | "ran on a thread beyond Limits.threads"
  unset_variable   | "read a variable that their thread hadn't set"
  lost_variable    | "read a variable whose last change was lost"
  no_request       | "weren't inside a request that was seen to begin"
  no_callers       | "didn't come with all their callers"
  hold_full        | "didn't fit in Limits.held_words"
  never_judged     | "were still held when their request or their probe was cut off"
}

pub type Fate = counted | discarded | held | dropped(Reason)

// An event whose filter couldn't be worked out might have matched, so it counts as a match that was
// dropped.
pub type Ledger {
  pub readonly matched: Int = 0,
  pub readonly counted: Int = 0,
  pub readonly discarded: Int = 0,  // Held, and then not wanted.
  pub readonly held: Int = 0,       // Still waiting for their requests to end.
  pub readonly dropped: Int = 0,
  drops: [Int; Reason.all.size] = [0; Reason.all.size],
}
  claim @matched == @counted + @discarded + @held + @dropped
  claim @dropped == @drops.sum()

pub fn Ledger.dropped_for(self, reason: Reason) -> Int { @drops[Int(reason)] }

internal spec fn Ledger.drops_by_reason(self) -> [Int] { @drops }

// One more event has matched, and has this fate and no other. A drop is under its own reason.
internal spec fn Ledger.has_added(self, before: Ledger, fate: Fate) -> Bool {
  @matched == before.matched + 1
    and @counted == before.counted + Int(fate is :counted)
    and @discarded == before.discarded + Int(fate is :discarded)
    and @held == before.held + Int(fate is :held)
    and every reason: Reason {
      @dropped_for(reason) == before.dropped_for(reason) + Int(fate == :dropped(reason))
    }
}

// One held event now has this fate, and nothing else has changed.
internal spec fn Ledger.has_settled(self, before: Ledger, fate: Fate) -> Bool {
  @matched == before.matched
    and @counted == before.counted + Int(fate is :counted)
    and @discarded == before.discarded + Int(fate is :discarded)
    and @held == before.held - Int(fate is not :held)
    and every reason: Reason {
      @dropped_for(reason) == before.dropped_for(reason) + Int(fate == :dropped(reason))
    }
}

internal fn new() -> Ledger { Ledger {} }

internal fn Ledger.add(edit self, fate: Fate) {
  claim @has_added(old self, fate)

  @matched += 1
  match fate {
    :counted => @counted += 1
    :discarded => @discarded += 1
    :held => @held += 1
    :dropped(reason) => {
      @dropped += 1
      @drops[Int(reason)] += 1
    }
  }
}

// Forgets the events that have had their final fate. Those that are held are still owed one.
internal fn Ledger.restart(edit self) { self = Ledger { matched: @held, held: @held } }

// Gives a held event its final fate.
internal fn Ledger.settle(edit self, fate: Fate) {
  require @held > 0
  claim @has_settled(old self, fate)

  @held -= 1
  @matched -= 1
  @add(fate)
}
