// How to read words as records.

part of held

spec fn starts_with_record(words: [Int]) -> Bool {
  words.size >= header_words
    and 0 <= words[0] <= 1 << 56
    and 0 <= words[1] <= words.size - header_words
}

spec fn is_record(words: [Int]) -> Bool {
  starts_with_record(words) and words.size == header_words + words[1]
}

spec fn first_event(words: [Int]) -> HeldEvent {
  require starts_with_record(words)

  HeldEvent { probe: Size(words[0]), results: words[header_words..header_words + words[1]] }
}

spec fn are_records(words: [Int]) -> Bool {
  words.size == 0 or (starts_with_record(words) and are_records(words[header_words + words[1]..]))
}

spec fn events_in(words: [Int]) -> [HeldEvent] {
  if not starts_with_record(words) { return [] }
  [first_event(words)] + events_in(words[header_words + words[1]..])
}

proof fn split_records(words: [Int], at: Int) {
  require 0 <= at <= words.size, are_records(words[..at])
  decreases at
  claim are_records(words) == are_records(words[at..])
  claim events_in(words) == events_in(words[..at]) + events_in(words[at..])

  if at > 0 {
    size = header_words + words[1]
    split_records(words[size..], at - size)
  }
}

proof fn add_record(words: [Int], record: [Int]) {
  require are_records(words), is_record(record)
  claim are_records(words + record)
  claim events_in(words + record) == events_in(words) + [first_event(record)]
}

proof fn next_record(words: [Int], at: Int) {
  spec end = at + header_words + (words.get(at + 1) else 0)

  require 0 <= at < words.size, are_records(words), are_records(words[..at])

  claim at + header_words <= end <= words.size and is_record(words[at..end])
  claim are_records(words[..end])
  claim events_in(words[..end]) == events_in(words[..at]) + [first_event(words[at..end])]

  split_records(words, at)
  add_record(words[..at], words[at..end])
}

proof fn records_fill(words: [Int]) {
  require are_records(words)
  claim events_in(words).sum(event => words_for(event.results.size)) == words.size

  if words.size > 0 { records_fill(words[header_words + words[1]..]) }
}
