// The events that one thread is holding until their requests end, oldest first.

// A record is its probe's position, the number of results, and then the results.
const header_words = 2

internal type Held { words: List<Int>, internal readonly used: Size }

internal fn Held.new(words: Size) -> Held { Held { words: List.filled(words, 0), used: 0 } }

// Returns false if there's no room.
internal inline fn Held.add(edit self, probe: Size, results: [Int]) -> Bool {
  end = @used + header_words + results.size
  if end > @words.size { return false }

  @words[@used] = probe
  @words[@used + 1] = results.size
  @words[@used + header_words..end].copy_from(results)
  @used = end
  true
}

// Shows `visit` each record from `start`, which must be an earlier value of `used`. It returns the
// probe's position to go on holding the record, or none to let it go.
internal inline fn Held.sift(edit self, start: Size, visit: fn(Size, [Int]) -> Size?) {
  var from = start, to = start
  while from < @used {
    size = header_words + @words[from + 1]
    if visit(@words[from], @words[from + header_words..from + size]) is some(probe) {
      @words.copy_items(from, to, size)
      @words[to] = probe
      to += size
    }

    from += size
  }

  @used = to
}
