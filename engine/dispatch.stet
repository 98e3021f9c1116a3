// What one event does to its thread and to the probes.

import ../events { Event }
import ./attached { Attached, are_same_probes, nothing_else_differs, plans_of, requests_of }
import ./bytecode { Slots }
import ./holding { finish_call, unwind }
import ./plan { Plan }
import ./sites { Site, are_all_with }
import ./spec/rules {
  books_after, books_after_firing, fires_on, listing_after, listing_after_firing,
  listing_after_mark, state_after, state_after_all, state_before_probes,
}
import ./spec/state { State }
import ./threads { Thread }

// `site` is that of the event's function.
internal inline fn handle(
  event: Event,
  site: Site,
  edit thread: Thread,
  edit probes: List<Attached>,
  edit slots: Slots,
) {
  spec before = (old thread).state()
  spec plans = plans_of(old probes)
  spec requests = requests_of(old probes)

  proved require thread.waits_for(requests), site.is_for(event.function, plans)
  claim thread.waits_for(requests) and are_same_probes(probes, old probes)
  claim thread.state() == state_after(before, plans, event)
  claim every position, probe in old probes {
    probes[position].books() == books_after(probe.books(), position, before, plans, event)
  }

  claim every position, probe in old probes {
    probes[position].listing() == listing_after(probe.listing(), position, before, plans, event)
  }

  // A simulator may unwind calls without returning from them, so each event first closes any that
  // its depth shows to be over.
  match event.kind {
    :entered => {
      unwind(edit thread, edit probes, event.depth)
      proof nothing_else_differs(probes, old probes)
      if site.is_needed { thread.enter(event) }
      mark_requests(site, event, thread, edit probes, edit slots)
      proof nothing_else_differs(probes, old probes)
      fire_all(site.on_entry, event, edit thread, edit probes, edit slots)
    }
    :returned(_) => {
      unwind(edit thread, edit probes, event.depth + 1)
      proof nothing_else_differs(probes, old probes)
      prove thread.state() == state_before_probes(before, plans, event)
      fire_all(site.on_return, event, edit thread, edit probes, edit slots)
      proof nothing_else_differs(probes, old probes)
      mark_requests(site, event, thread, edit probes, edit slots)
      proof nothing_else_differs(probes, old probes)
      finish_call(edit thread, edit probes, site.judges, event, edit slots)
    }
    :thread_started => {
      thread.set_all_variables(:unset)
      proof none_fire(thread.state(), plans, 0, plans.size, event)
    }
    :thread_ended => {
      unwind(edit thread, edit probes, 0)
      prove thread.state() == state_before_probes(before, plans, event)
      proof none_fire(thread.state(), plans, 0, plans.size, event)
    }
  }
}

// A request's own entry and return are among its events, so this comes before the probes on an
// entry fire, and after those on a return.
inline fn mark_requests(
  site: Site,
  event: Event,
  thread: Thread,
  edit probes: List<Attached>,
  edit slots: Slots,
) {
  proved require site.is_for(event.function, plans_of(probes))
  proved require event.kind is :entered | :returned(_)
  claim are_same_probes(probes, old probes)
  claim have_marked(probes, old probes, probes.size, thread.state(), event)

  if not (site.has_lists and thread.is_at_request(event)) { return }

  spec var done = 0
  for at, position in site.judges {
    invariant done == if at == 0 { 0 } else { site.judges[at - 1] + 1 }
    invariant are_same_probes(probes, old probes)
    invariant have_marked(probes, old probes, done, thread.state(), event)

    prove every other in done..position { probes[other].plan.request != event.function }
    probes[position].mark_request(event, thread, edit slots)
    spec done = position + 1
  }
}

// The lists of the first `count` probes have been told of this event, and nothing else has changed.
spec fn have_marked(
  probes: [Attached],
  before: [Attached],
  count: Int,
  state: State,
  event: Event,
) -> Bool {
  probes.size == before.size and every position, probe in before {
    probes[position].books() == probe.books()
      and probes[position].listing()
        == if position < count {
          listing_after_mark(probe.listing(), probe.plan, state, event)
        } else {
          probe.listing()
        }
  }
}

inline fn fire_all(
  positions: [Size],
  event: Event,
  edit thread: Thread,
  edit probes: List<Attached>,
  edit slots: Slots,
) {
  spec before = (old thread).state()
  spec plans = plans_of(old probes)
  spec requests = requests_of(old probes)

  proved require thread.waits_for(requests), event.kind is :entered | :returned(_)
  proved require are_all_with(
    positions,
    :fires(if event.kind is :entered { :on_entry } else { :on_return }),
    event.function,
    plans,
  )
  claim thread.waits_for(requests) and are_same_probes(probes, old probes)
  claim thread.state() == state_after_all(before, plans, plans.size, event)
  claim have_fired(probes, old probes, plans.size, before, event)

  spec var done = 0  // The probes before this position have had their turn.
  for position in positions {
    invariant thread.state() == state_after_all(before, plans, done, event)
    invariant have_fired(probes, old probes, done, before, event)

    // The site leaves out only probes that wouldn't fire here.
    prove every other in done..position { not fires_on(plans[other], event) }
    proof none_fire(before, plans, done, position, event)
    probes[position].fire(position, event, edit thread, edit slots)
    spec done = position + 1
  }

  proof none_fire(before, plans, done, plans.size, event)
}

// The first `count` probes have each had their turn, and the rest haven't.
spec fn have_fired(
  probes: [Attached],
  before: [Attached],
  count: Int,
  state: State,
  event: Event,
) -> Bool {
  probes.size == before.size and every position, probe in before {
    found = state_after_all(state, plans_of(before), position, event)
    probes[position].books()
        == if position < count {
          books_after_firing(probe.books(), probe.plan, found, event)
        } else {
          probe.books()
        }
      and probes[position].listing()
        == if position < count {
          listing_after_firing(probe.listing(), probe.plan, found, event)
        } else {
          probe.listing()
        }
  }
}

proof fn none_fire(state: State, plans: [Plan], start: Int, end: Int, event: Event) {
  require 0 <= start <= end <= plans.size
  require every position in start..end { not fires_on(plans[position], event) }
  decreases end
  claim state_after_all(state, plans, end, event) == state_after_all(state, plans, start, event)

  if end > start { none_fire(state, plans, start, end - 1, event) }
}
