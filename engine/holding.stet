// Closes a thread's calls, and decides what becomes of the events that were held for them.

import ../events { Event }
import ./attached { Attached }
import ./bytecode { Slots }
import ./history { outside }
import ./threads { Thread }

// Closes the calls at this depth or deeper, which will never be seen to return.
internal inline fn unwind(edit thread: Thread, edit probes: List<Attached>, depth: Int) {
  claim thread.entries() == outside((old thread).entries(), depth)
  claim thread.room_for_calls() == (old thread).room_for_calls()

  while thread.innermost() is some(call) and call.depth >= depth {
    invariant outside(thread.entries(), depth) == outside((old thread).entries(), depth)
    invariant thread.room_for_calls() == (old thread).room_for_calls()

    close(edit thread, edit probes, none)
  }
}

// Closes the call that's returning. If it's a request, its held events are kept or discarded.
internal inline fn finish_call(
  edit thread: Thread,
  edit probes: List<Attached>,
  judges: [Size],
  event: Event,
  edit slots: Slots,
) {
  claim thread.entries() == outside((old thread).entries(), event.depth)
  claim thread.room_for_calls() == (old thread).room_for_calls()

  call = thread.call_ending_at(event) else return unwind(edit thread, edit probes, event.depth)
  if call.is_awaited {
    for position in judges { probes[position].judge(event, thread, edit slots) }
  }

  close(edit thread, edit probes, event.core)
}

// Closes the innermost call. `core` is the one that it returned on, or none if it was cut off.
inline fn close(edit thread: Thread, edit probes: List<Attached>, core: Size?) {
  claim (old thread).open_calls().last() is some(closed)
    and (old thread).open_calls() == thread.open_calls() + [closed]
  claim thread.room_for_calls() == (old thread).room_for_calls()

  call = thread.innermost() else panic("a call is open")
  request = call.function
  if call.is_awaited {
    var at = call.held_from
    while at < thread.held.used {
      invariant thread.held.is_mark(at)

      record = thread.held.record_at(at)
      edit probe = probes[record.probe]
      if probe.plan.request == request {
        if core is some(returned_on) {
          probe.settle(returned_on, record.results)
        } else {
          probe.abandon()
        }
      }

      at = record.end
    }
  }

  thread.close(position => probes.get(position)?.plan.request == request)
}
