import system { FakeLog, FakeStdout }

fn printed() -> Text {
  var stdout = FakeStdout.new()
  code = with Console = edit stdout, Log = FakeLog.new() { main() }
  expect code == 0
  stdout.out.utf8_lossy()
}

test "the demo blames only the merchant whose bank stalls, and shows one payment call by call" {
  out = printed()
  lines = out.lines()

  // A listed request's events are indented further than a table's rows.
  rows = lines.filter(line => line.contains("call_bank") and not line.starts_with("    "))
  expect rows.size == 1 and rows[0].starts_with("  104 ")
  expect not out.contains("\n  0 ")

  heading = try lines.find_where(line => line.starts_with("  slowest 1: "))
  calls = lines[heading + 2..heading + 8].map(line => line.words().list()[1..4].join(" "))
  expect calls == [
    "3 check_fraud 104",
    "2 check_fraud 104",
    "1 check_fraud 104",
    "1 call_bank 104",
    "1 write_ledger 104",
    "0 handle_payment 104",
  ]
  expect lines[heading + 8] == ""
}
