import system { FakeLog, FakeStdout }

test "the demo reports the book that's both false and unknown" {
  var stdout = FakeStdout.new()
  code = with Console = edit stdout, Log = FakeLog.new() { main() }
  printed = stdout.out.utf8_lossy()
  expect code == 0 and printed.starts_with("failed: 5 findings")
  expect printed.contains("  repeated: beowulf \{}: loaded 1, whole 1, parts 0 + 1 + 1\n")
}
