// What one event does to its thread and to the probes.

import ../events { Event }
import ./attached { Attached, are_same_probes, plans_of, requests_of }
import ./bytecode { Slots }
import ./history { outside_twice, remembered_after }
import ./holding { finish_call, unwind }
import ./sites { Site }
import ./threads { Thread }

// `site` is that of the event's function.
internal inline fn handle(
  event: Event,
  site: Site,
  edit thread: Thread,
  edit probes: List<Attached>,
  edit slots: Slots,
) {
  spec before = (old thread).state()
  spec requests = requests_of(old probes)

  proved require thread.waits_for(requests), site.is_for(event.function, plans_of(probes))
  claim thread.waits_for(requests) and are_same_probes(probes, old probes)
  claim thread.entries()
    == remembered_after(before.entries, event, site.is_followed, before.room_for_calls)
  claim thread.room_for_calls() == before.room_for_calls

  // A simulator may unwind calls without returning from them, so each event first closes any that
  // its depth shows to be over.
  match event.kind {
    :entered => {
      unwind(edit thread, edit probes, event.depth)
      prove requests_of(probes) == requests
      if site.is_followed { thread.enter(event) }
      fire_all(site.on_entry, event, edit thread, edit probes, edit slots)
    }
    :returned(_) => {
      unwind(edit thread, edit probes, event.depth + 1)
      prove requests_of(probes) == requests
      fire_all(site.on_return, event, edit thread, edit probes, edit slots)
      prove requests_of(probes) == requests
      proof outside_twice(before.entries, event.depth)
      finish_call(edit thread, edit probes, site.judges, event, edit slots)
    }
    :thread_started => thread.set_all_variables(:unset)
    :thread_ended => unwind(edit thread, edit probes, 0)
  }
}

inline fn fire_all(
  positions: [Size],
  event: Event,
  edit thread: Thread,
  edit probes: List<Attached>,
  edit slots: Slots,
) {
  spec requests = requests_of(old probes)

  proved require thread.waits_for(requests)
  claim thread.waits_for(requests) and are_same_probes(probes, old probes)
  claim thread.entries() == (old thread).entries()
  claim thread.room_for_calls() == (old thread).room_for_calls()

  for position in positions {
    invariant thread.waits_for(requests) and are_same_probes(probes, old probes)
    invariant thread.entries() == (old thread).entries()
    invariant thread.room_for_calls() == (old thread).room_for_calls()

    probes[position].fire(position, event, edit thread, edit slots)
  }
}
