// A copy of a tracer's results, with the cores merged.

import unicode { Align }
import ../events { Time }
import ./histogram { Bucket, Histogram }
import ./ledger { Ledger, Reason }
import ./row_index { RowIndex }
import ./totals { Row }

// One probe's results. The busiest row comes first, and ties are in order of key.
pub data Table {
  name: Text,
  titles: List<Text>,
  rows: List<Row>,
  ledger: Ledger,

  // The events in the gaps that the tracer found since this probe was attached or last restarted.
  // Any of them might have matched, and none is in the ledger.
  missed_events: Int,

  // The longest comes first, and ties are in the order that their returns were seen. It's empty
  // unless the probe has `list_slowest`.
  slowest: List<ListedRequest> = [],

  index: RowIndex = RowIndex([]),  // Only `row` uses this. Leave it out of a table that you build.
}

pub data ListedRequest {
  thread: Size,
  start: Time,
  elapsed: Int,
  events: List<ListedEvent>,  // The first that can be shown, in the order that they happened.
  not_shown: Int,             // Its other matching events, which were dropped or came after those.
}

pub data ListedEvent {
  after: Int,  // Cycles since the request began.
  depth: Int,  // This is 0 for the request's own call.
  function: Text,
  key: List<Int>,
  labels: List<Text>,  // The key as it's shown, with functions by name.
  value: Int?,         // The histogram's, if the probe has one.
}

// The tables are in the order that their probes were attached.
pub data Snapshot {
  tables: List<Table>,

  // Events that the machine had between those that the tracer was shown. They're in no ledger.
  missed_events: Int,
}

pub fn Snapshot.table(self, name: Str) -> read Table? {
  from self

  @tables.first_where(each => each.name == name)
}

// It's quick however many rows the tracer gave the table. It may miss a key that you've put in
// place of another, so give such rows a new Table.
pub fn Table.row(self, key: [Int] = []) -> read Row? {
  from self

  @rows[try @index.find(key, @rows)]
}

pub Snapshot is Shown {
  fn text(self) -> Text {
    var parts = @tables.map(each => each.text())
    if @missed_events > 0 {
      parts.push("The tracer wasn't shown {@missed_events.with_noun("event")}.\n")
    }

    parts.join("\n")
  }
}

pub Table is Shown {
  fn text(self) -> Text {
    var out = "{@name}: {@ledger.matched} matched = {@ledger.counted} counted"
    if @ledger.discarded > 0 { out.add(" + {@ledger.discarded} discarded") }
    if @ledger.held > 0 { out.add(" + {@ledger.held} held") }
    if @ledger.dropped > 0 { out.add(" + {@ledger.dropped} dropped") }
    out.add("\n")

    for reason in Reason.all {
      count = @ledger.dropped_for(reason)
      if count > 0 { out.add("  dropped {count} that {reason.explanation}\n") }
    }

    if @missed_events > 0 {
      missed = @missed_events.with_noun("event")
      out.add(
        "  the tracer found {missed} missing since this probe was attached or last restarted\n"
      )
    }

    if not @rows.is_empty() { out.add(@grid()) }
    for at, request in @slowest { out.add(request.call_by_call(at + 1, @titles)) }
    out
  }
}

fn Table.grid(self) -> Text {
  var heading = @titles + ["count"]
  if @rows[0].histogram is not none { heading += ["min", "mean", "p50", "p99", "max"] }

  var lines: List<List<Text>> = [heading]
  for row in @rows {
    var cells = row.labels + ["{row.count}"]
    if row.histogram is some(histogram) {
      mean = histogram.sum.div_round(row.count, :half_even) else panic("a row has an event")
      (median, high) = (histogram.percentile(50.0), histogram.percentile(99.0))
      cells += ["{histogram.min}", "{mean}", "<={median}", "<={high}", "{histogram.max}"]
    }

    lines.push(cells)
  }

  indented(lines, List.filled_by(heading.size, at => if at < @titles.size {
    :left
  } else {
    :right
  }))
}

fn ListedRequest.call_by_call(self, rank: Int, titles: [Text]) -> Text {
  var heading: List<Text> = ["after", "depth", "call"] + titles
  if @events.any(event => event.value is not none) { heading.push("value") }

  var lines: List<List<Text>> = [heading]
  for event in @events {
    var cells: List<Text> = ["{event.after}", "{event.depth}", event.function] + event.labels
    if event.value is some(value) { cells.push("{value}") }
    lines.push(cells)
  }

  var out = "  slowest {rank}: {@elapsed} cycles on thread {@thread}, from cycle {@start}\n"
  alignments: List<Align> = [:right, :right] + List.filled(1 + titles.size, Align.left) + [:right]
  out.add(indented(lines, alignments, margin: "    "))
  if @not_shown == 1 { out.add("    and 1 more event that isn't shown\n") }
  if @not_shown > 1 {
    out.add("    and {@not_shown} more events that aren't shown\n")
  }

  out
}

fn indented(lines: [List<Text>], alignments: [Align], margin: Str = "  ") -> Text {
  unicode.format_table(lines, alignments).lines().map(line => "{margin}{line}\n").join("")
}

const longest_bar = 40

// Draws a bar for each bucket. One that has any events is never drawn as empty.
pub fn chart(histogram: Histogram) -> Text {
  most = histogram.buckets.map(bucket => bucket.count).max() else return ""
  lines: List<List<Text>> = histogram.buckets.map(bucket => {
    length = if bucket.count == 0 {
      0
    } else {
      Int((i128(bucket.count) * longest_bar - 1) / most) + 1
    }

    [range_text(bucket), "{bucket.count}", "#".repeat(length)]
  })

  indented(lines, [:right, :right])
}

fn range_text(bucket: Bucket) -> Text {
  if bucket.low == bucket.high { return "{bucket.low}" }
  if bucket.low == Int.min_value() { return "up to {bucket.high}" }
  if bucket.high == Int.max_value() {
    "{bucket.low} and up"
  } else {
    "{bucket.low} to {bucket.high}"
  }
}
