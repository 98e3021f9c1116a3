// What one event does to its thread and to the probes.

import ../events { Event }
import ./attached { Attached }
import ./bytecode { Slots }
import ./history { remembered_after }
import ./holding { finish_call, unwind }
import ./sites { Site }
import ./threads { Thread }

// `site` is that of the event's function.
internal inline fn handle(
  event: Event,
  site: Site,
  edit thread: Thread,
  edit probes: List<Attached>,
  edit slots: Slots,
) {
  claim thread.entries()
    == remembered_after((old thread).entries(), event, site.is_followed, thread.room_for_calls())
  claim thread.room_for_calls() == (old thread).room_for_calls()

  // A simulator may unwind calls without returning from them, so each event first closes any that
  // its depth shows to be over.
  match event.kind {
    :entered => {
      unwind(edit thread, edit probes, event.depth)
      if site.is_followed { thread.enter(event) }
      fire_all(site.on_entry, event, edit thread, edit probes, edit slots)
    }
    :returned(_) => {
      unwind(edit thread, edit probes, event.depth + 1)
      fire_all(site.on_return, event, edit thread, edit probes, edit slots)
      finish_call(edit thread, edit probes, site.judges, event, edit slots)
    }
    :thread_started => thread.set_all_variables(:unset)
    :thread_ended => unwind(edit thread, edit probes, 0)
  }
}

inline fn fire_all(
  positions: [Size],
  event: Event,
  edit thread: Thread,
  edit probes: List<Attached>,
  edit slots: Slots,
) {
  claim thread.entries() == (old thread).entries()
  claim thread.room_for_calls() == (old thread).room_for_calls()

  for position in positions {
    probes[position].fire(position, event, edit thread, edit slots)
  }
}
