// Someone else's simulator, which does what ours never does: it unwinds calls with no event, as an
// exception would. It has three functions, three threads and two cores.

import random { Rng }
import probes/events { Event, Kind }
import probes/words { Memory }

pub data Unruly {
  stacks: List<List<Size>> = [[], [], []],  // The functions that each thread has open.
  most_callers: Size,                       // An event gives no more of its callers than this.
  sequence: Size = 0,
  time: Size = 0,
  leads: List<Size> = [0, 0, 0],  // How far each thread's own time is ahead of that.
}

// Time goes back, and the sequence runs on.
pub fn Unruly.rewind(edit self, cycles: Size) { @time -= min(cycles, @time) }

// Has one thread start, call, return or end, perhaps after unwinding some of its calls.
pub fn Unruly.step(edit self, edit rng: Rng, observe: fn(Event)) {
  thread = rng.below(3)
  open = @stacks[thread].size
  if open > 1 and rng.below(8) == 0 { @stacks[thread].truncate(1 + rng.below(open - 1)) }

  if open == 0 or rng.below(2) == 0 {
    @stacks[thread].push(rng.below(3))
    if open == 0 {
      @leads[thread] = rng.below(60)
      @announce(:thread_started, thread, edit rng, observe)
    }

    @announce(:entered, thread, edit rng, observe)
    return
  }

  is_crash = rng.below(12) == 0
  if not is_crash {
    @announce(:returned(rng.below(3)), thread, edit rng, observe)
  }

  if is_crash or @stacks[thread].size == 1 {
    @stacks[thread].truncate(1)
    @announce(:thread_ended, thread, edit rng, observe)
  }

  @stacks[thread].pop()
}

fn Unruly.announce(edit self, kind: Kind, thread: Size, edit rng: Rng, observe: fn(Event)) {
  registers = [rng.below(5), rng.below(5), rng.below(5), 0, 0, 0, 0, 0]
  memory = Memory { base: 0, bytes: [0, 1, 2, 3] }
  depth = @stacks[thread].size - 1
  @time += rng.below(10)
  observe(Event {
    kind,
    sequence: @sequence,
    time: @time + @leads[thread],
    core: rng.below(2),
    thread,
    function: @stacks[thread][depth],
    depth,
    callers: @stacks[thread][..min(depth, @most_callers)],
    registers,
    memory,
  })

  @sequence += 1
}
