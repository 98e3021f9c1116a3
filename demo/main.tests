import system { FakeLog, FakeStdout }

test "the demo blames only the merchant whose bank stalls" {
  var stdout = FakeStdout.new()
  code = with Console = edit stdout, Log = FakeLog.new() { main() }
  expect code == 0

  rows = stdout.out.utf8_lossy()
    .lines()
    .filter(line => line.contains("call_bank"))
    .map(line => copy line)
  expect rows.size == 1 and rows[0].starts_with("  104 ")
  expect not stdout.out.contains("\n  0 ")
}
