// What a probe's list ought to say, given all the events of every request that qualified. Only
// proofs keep those.

import ../../events { Event, Layout }
import ../probe { ListSize }
import ../ranking { are_slowest }
import ../snapshot { ListedEvent, ListedRequest }
import ./meaning { Entry }
import ./state { outermost_call }

// An event that can be shown. Its time and depth are counted from its request's.
pub spec data Sighting { after: Int, depth: Int, function: Int, results: List<Int> }

// A request's matching events so far.
pub spec data Story { thread: Int, start: Int, depth: Int, matched: Int, showable: List<Sighting> }

pub spec data Qualified { story: Story, elapsed: Int }

// A probe with no list has no drafts, so nothing ever changes this.
pub spec data Listing {
  drafts: List<Story?>,        // By thread.
  qualified: List<Qualified>,  // In the order that they returned.
}

pub spec fn Listing.is_blank(self, threads: Int) -> Bool {
  @drafts.size == threads and @drafts.all(draft => draft is none) and @qualified.is_empty()
}

pub spec fn Listing.has_no_negative_time(self) -> Bool {
  every request in @qualified { request.elapsed >= 0 }
}

pub spec fn story_from(entry: Event) -> Story {
  Story { thread: entry.thread, start: entry.time, depth: entry.depth, matched: 0, showable: [] }
}

// One more event has matched. It has results just if it can be shown.
pub spec fn Story.plus(self, event: Event, results: [Int]?) -> Story {
  counted = Story { ..self, matched: @matched + 1 }
  shown = results else return counted
  (after, depth) = (event.time - @start, event.depth - @depth)
  sighting = Sighting { after, depth, function: event.function, results: shown }
  Story { ..counted, showable: @showable + [sighting] }
}

pub spec fn Listing.begun(self, entry: Event) -> Listing {
  if entry.thread >= @drafts.size { return self }
  Listing { ..self, drafts: @drafts.with_item_at(entry.thread, some(story_from(entry))) }
}

pub spec fn Listing.noted(self, event: Event, results: [Int]?) -> Listing {
  if event.thread >= @drafts.size { return self }
  story = @drafts[event.thread] else return self
  Listing { ..self, drafts: @drafts.with_item_at(event.thread, some(story.plus(event, results))) }
}

// `is_kept` says whether the request met every condition for keeping.
pub spec fn Listing.ended(self, event: Event, is_kept: Bool) -> Listing {
  if event.thread >= @drafts.size { return self }
  story = @drafts[event.thread] else return self
  Listing {
    drafts: @drafts.with_item_at(event.thread, none),
    qualified: if is_kept and story.showable.size > 0 {
      @qualified + [Qualified { story, elapsed: event.time - story.start }]
    } else {
      @qualified
    },
  }
}

// Only the requests that return from now on can qualify, including those that have begun.
pub spec fn Listing.restarted(self) -> Listing { Listing { ..self, qualified: [] } }

// If the thread is in a request, its draft isn't one that an earlier request left behind.
pub spec fn Listing.is_current(self, thread: Int, entries: [Entry], request: Size?) -> Bool {
  if not (0 <= thread < @drafts.size) { return true }
  story = @drafts[thread] else return true
  function = request else return true
  entry = outermost_call(entries, function) else return true
  story.thread == thread and story.start == entry.time and story.depth == entry.depth
}

// It has the slowest of the requests that qualified, in order, and each of them once.
pub spec fn is_list_of(
  shown: [ListedRequest],
  qualified: [Qualified],
  size: ListSize,
  key_width: Int,
  layout: Layout,
) -> Bool {
  opaque

  any turns: List<Int> {
    are_slowest(turns, qualified.map(request => request.elapsed), size.requests)
      and shown.size == turns.size
      and every at, turn in turns {
        qualified.get(turn) is some(request)
          and shown[at].elapsed == request.elapsed
          and tells(shown[at], request.story, size.events, key_width, layout)
      }
  }
}

// It shows as many of the story's events as it has room for, and counts all its other matches.
pub spec fn tells(
  shown: ListedRequest,
  story: Story,
  room: Int,
  key_width: Int,
  layout: Layout,
) -> Bool {
  opaque

  shown.thread == story.thread
    and shown.start == story.start
    and shown.events.size == min(room, story.showable.size)
    and shown.events.size + shown.not_shown == story.matched
    and every at, event in shown.events { shows(event, story.showable[at], key_width, layout) }
}

spec fn shows(event: ListedEvent, seen: Sighting, key_width: Int, layout: Layout) -> Bool {
  event.after == seen.after
    and event.depth == seen.depth
    and layout.functions.get(seen.function) == event.function
    and 0 <= key_width <= seen.results.size
    and event.key == seen.results[..key_width]
    and event.value == seen.results.get(key_width)
}
