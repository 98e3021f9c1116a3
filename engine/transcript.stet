// One request's first few events, in room that's set aside once and used for request after request.

import ../events { Event, Time }
import ./groups { words_at }
import ./heap { block_bytes }
import ./spec/listing { Sighting, Story, story_from }

// An event is its time and its depth, both counted from the request's, its function, and then its
// probe's results.
const header_words = 3

const transcript_bytes = 80

internal type Transcript {
  // Whether a request has begun here, and hasn't been seen to return.
  internal readonly is_open: Bool = false,

  internal readonly thread: Size = 0,
  internal readonly start: Time = 0,
  depth: Size = 0,
  internal readonly shown: Size = 0,
  internal readonly not_shown: Int = 0,
  width: Size,  // The words in an event.
  words: List<Int>,

  internal readonly room: ProofOnly<Size>,  // In events.
  internal readonly story: ProofOnly<Story>,
}
  claim @width >= header_words and @words.size == @room * @width
  claim @thread == @story.thread and @start == @story.start and @depth == @story.depth

  // It has the first events that can be shown, and each other match is counted.
  claim @shown == min(@room, @story.showable.size) and @shown + @not_shown == @story.matched
  claim every number in 0..@shown {
    words_at(@words, @width, number) == words_of(@story.showable[number])
  }

spec fn words_of(seen: Sighting) -> [Int] { [seen.after, seen.depth, seen.function] + seen.results }

internal spec fn Transcript.draft(self) -> Story? {
  if @is_open { some(@story) } else { none }
}

internal data Line { after: Int, depth: Int, function: Int, results: [Int] }

// It has room for this many events, each with this many results.
internal fn Transcript.new(events: Size, results: Size) -> Transcript {
  claim result.room == events and not result.is_open

  width = header_words + results
  Transcript {
    width,
    words: List.filled(events * width, 0),
    room: proof_only(events),
    story: proof_only(Story { thread: 0, start: 0, depth: 0, matched: 0, showable: [] }),
  }
}

// What a list of this many takes.
internal fn bytes_needed(count: Size, events: Size, results: Size) -> i128 {
  word_bytes = block_bytes(8 * i128(events) * (header_words + results))
  block_bytes(transcript_bytes * i128(count)) + word_bytes * count
}

// Forgets what it had, and starts on the request that this event enters.
internal fn Transcript.open(edit self, entry: Event) {
  claim @is_open and @story == story_from(entry)

  @story = proof_only(story_from(entry))
  @is_open = true
  @thread = entry.thread
  @start = entry.time
  @depth = entry.depth
  @shown = 0
  @not_shown = 0
}

internal fn Transcript.close(edit self) { @is_open = false }

// If there's no room, the event is only counted.
internal fn Transcript.add(edit self, event: Event, results: [Int]) {
  claim @story == (old @story).plus(event, results)

  @story = proof_only(@story.plus(event, results))
  at = @shown * @width
  if at == @words.size {
    @not_shown += 1
    return
  }

  @words[at] = event.time - @start
  @words[at + 1] = event.depth - @depth
  @words[at + 2] = event.function
  @words[at + header_words..at + @width].copy_from(results)
  @shown += 1
}

internal fn Transcript.leave_out(edit self) {
  claim @story == Story { ..old @story, matched: old @story.matched + 1 }

  @story = proof_only(Story { ..@story, matched: @story.matched + 1 })
  @not_shown += 1
}

internal fn Transcript.line(self, number: Size) -> Line {
  from self
  proved require number < @shown
  claim @story.showable[number] == Sighting {
    after: result.after,
    depth: result.depth,
    function: result.function,
    results: result.results,
  }

  words = @words[number * @width..(number + 1) * @width]
  Line { after: words[0], depth: words[1], function: words[2], results: words[header_words..] }
}
