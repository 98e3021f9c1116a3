// Closes a thread's calls, and decides what becomes of the events that were held for them.

import ../events { Event }
import ./attached { Attached, are_same_probes, have_same_lists, requests_of }
import ./bytecode { Slots }
import ./held { Held, HeldEvent }
import ./spec/books { Books }
import ./spec/history { outside }
import ./spec/meaning { Entry }
import ./spec/rules { books_after_return }
import ./spec/state { State, leaving_twice, request_of }
import ./threads { Thread }

// Closes the calls at this depth or deeper, which will never be seen to return.
internal inline fn unwind(edit thread: Thread, edit probes: List<Attached>, depth: Int) {
  spec before = (old thread).state()
  spec requests = requests_of(old probes)

  proved require thread.waits_for(requests)
  claim thread.waits_for(requests) and are_same_probes(probes, old probes)
  claim have_same_lists(probes, old probes)
  claim thread.state() == before.leaving(outside(before.entries, depth), requests)
  claim have_abandoned(probes, old probes, before, thread.entries())

  while thread.innermost() is some(call) and call.depth >= depth {
    decreases thread.entries().size
    invariant thread.waits_for(requests) and are_same_probes(probes, old probes)
    invariant have_same_lists(probes, old probes)
    invariant outside(thread.entries(), depth) == outside(before.entries, depth)
    invariant thread.state() == before.leaving(thread.entries(), requests)
    invariant have_abandoned(probes, old probes, before, thread.entries())

    prove requests_of(probes) == requests
    spec entries = thread.entries()
    close(edit thread, edit probes, none)
    proof leaving_twice(before, entries, thread.entries(), requests)
  }
}

// Each probe has reported the events that it can't hold now that only these calls are open.
internal spec fn have_abandoned(
  probes: [Attached],
  before: [Attached],
  state: State,
  entries: [Entry],
) -> Bool {
  probes.size == before.size and every position, probe in probes {
    probe.books() == before[position].books()
      .abandoned(state.let_go(position, probe.plan.request, entries).size)
  }
}

// Closes the call that's returning. If it's a request, its held events are kept or discarded.
internal inline fn finish_call(
  edit thread: Thread,
  edit probes: List<Attached>,
  judges: [Size],
  event: Event,
  edit slots: Slots,
) {
  spec before = (old thread).state()
  spec requests = requests_of(old probes)

  proved require thread.waits_for(requests), event.kind is :returned(_)
  proved require every position, request in requests {
    if request == event.function { judges.any(each => each == position) }
  }

  claim thread.waits_for(requests) and are_same_probes(probes, old probes)
  claim have_same_lists(probes, old probes)
  claim thread.state() == before.leaving(outside(before.entries, event.depth), requests)
  claim every position, probe in probes {
    probe.books()
      == books_after_return((old probes)[position].books(), probe.plan, position, before, event)
  }

  call = thread.call_ending_at(event) else return unwind(edit thread, edit probes, event.depth)
  if call.is_awaited {
    for done, position in judges {
      invariant are_same_probes(probes, old probes)
      invariant have_same_lists(probes, old probes)
      invariant every other, probe in probes { probe.books() == (old probes)[other].books() }
      invariant every other in judges[..done] {
        other < probes.size
          and probes[other].verdict == probes[other].plan.verdict(event, before.scene(event))
      }

      probes[position].judge(event, thread, edit slots)
    }
  }

  prove requests_of(probes) == requests
  close(edit thread, edit probes, event.core)
  prove thread.entries() == outside(before.entries, event.depth)
}

spec fn books_after_close(probe: Attached, events: [HeldEvent], core: Size?) -> Books {
  returned_on = core else return probe.books().abandoned(events.size)
  probe.books().settled_all(probe.verdict, events, returned_on, probe.plan.shape)
}

// Closes the innermost call. `core` is the one that it returned on, or none if it was cut off.
inline fn close(edit thread: Thread, edit probes: List<Attached>, core: Size?) {
  spec before = (old thread).state()
  spec requests = requests_of(old probes)

  proved require thread.waits_for(requests)
  claim thread.waits_for(requests) and are_same_probes(probes, old probes)
  claim have_same_lists(probes, old probes)
  claim before.entries.size > 0 and thread.entries() == before.entries[..before.entries.size - 1]
  claim thread.state() == before.leaving(thread.entries(), requests)
  claim every position, probe in old probes {
    probes[position].books() == books_after_close(
      probe,
      before.let_go(position, probe.plan.request, thread.entries()),
      core,
    )
  }

  claim every position, request in requests {
    before.let_go(position, request, thread.entries()).is_empty()
      or ((old thread).innermost() is some(closed)
        and closed.is_awaited
        and request == closed.function)
  }

  call = thread.innermost() else panic("a call is open")
  request = call.function
  proof threads.what_is_let_go(thread, requests)
  if call.is_awaited {
    settle_events(thread.held, call.held_from, request, edit probes, core)
  }

  thread.close(position => probes.get(position)?.plan.request == request)
}

// Settles the events from `start` on whose probes have this request.
inline fn settle_events(
  held: Held,
  start: Size,
  request: Size,
  edit probes: List<Attached>,
  core: Size?,
) {
  proved require held.is_mark(start)
  proved require every event in held.events_before(start) {
    request_of(event, requests_of(probes)) != request
  }

  claim are_same_probes(probes, old probes)
  claim have_same_lists(probes, old probes)
  claim have_settled(probes, old probes, held.events(), request, core)

  var at = start
  while at < held.used {
    invariant held.is_mark(at) and are_same_probes(probes, old probes)
    invariant have_same_lists(probes, old probes)
    invariant every position, probe in probes { probe.verdict == (old probes)[position].verdict }
    invariant have_settled(probes, old probes, held.events_before(at), request, core)

    record = held.record_at(at)
    edit probe = probes[record.probe]
    if probe.plan.request == request {
      if core is some(returned_on) {
        probe.settle(returned_on, record.results)
      } else {
        probe.abandon()
      }
    }

    at = record.end
  }
}

spec fn have_settled(
  probes: [Attached],
  before: [Attached],
  events: [HeldEvent],
  request: Size,
  core: Size?,
) -> Bool {
  probes.size == before.size and every position, probe in before {
    probes[position].books()
      == if probe.plan.request == request {
        books_after_close(probe, events.filter(event => event.probe == position), core)
      } else {
        probe.books()
      }
  }
}
