// One request's first few events, in room that's set aside once and used for request after request.

import ../events { Event, Time }
import ./heap { block_bytes }

// An event is its time and its depth, both counted from the request's, its function, and then its
// probe's results.
const header_words = 3

const transcript_bytes = 80

internal type Transcript {
  // Whether a request has begun here, and hasn't been seen to return.
  internal readonly is_open: Bool = false,

  internal readonly thread: Size = 0,
  internal readonly start: Time = 0,
  depth: Size = 0,
  internal readonly shown: Size = 0,
  internal readonly not_shown: Int = 0,
  width: Size,  // The words in an event.
  words: List<Int>,
}

internal data Line { after: Int, depth: Int, function: Int, results: [Int] }

// It has room for this many events, each with this many results.
internal fn Transcript.new(events: Size, results: Size) -> Transcript {
  width = header_words + results
  Transcript { width, words: List.filled(events * width, 0) }
}

// What a list of this many takes.
internal fn bytes_needed(count: Size, events: Size, results: Size) -> i128 {
  word_bytes = block_bytes(8 * i128(events) * (header_words + results))
  block_bytes(transcript_bytes * i128(count)) + word_bytes * count
}

// Forgets what it had, and starts on the request that this event enters.
internal fn Transcript.open(edit self, entry: Event) {
  @is_open = true
  @thread = entry.thread
  @start = entry.time
  @depth = entry.depth
  @shown = 0
  @not_shown = 0
}

internal fn Transcript.close(edit self) { @is_open = false }

// If there's no room, the event is only counted.
internal fn Transcript.add(edit self, event: Event, results: [Int]) {
  at = @shown * @width
  if at == @words.size { return @leave_out() }

  @words[at] = event.time - @start
  @words[at + 1] = event.depth - @depth
  @words[at + 2] = event.function
  @words[at + header_words..at + @width].copy_from(results)
  @shown += 1
}

internal fn Transcript.leave_out(edit self) { @not_shown += 1 }

internal fn Transcript.line(self, number: Size) -> Line {
  from self

  words = @words[number * @width..(number + 1) * @width]
  Line { after: words[0], depth: words[1], function: words[2], results: words[header_words..] }
}
