import system { FakeLog, FakeStdout }

test "the power cut keeps its exact hours after ten years" {
  var stdout = FakeStdout.new()
  code = with Console = edit stdout, Log = FakeLog.new() { main() }
  expect code == 0

  printed = stdout.out.utf8_lossy()
  expect printed.starts_with("87600 readings in 8 segments:\n")
  expect printed.contains("  hours 21000 to 21017  40 ± 5\n")
  expect printed.contains("  warmest       45\n") and printed.contains("  hours thawed  18\n")
  expect printed.ends_with("""
    It thawed at hour 21000.
    It froze at hour 21018.
    It crossed freezing at least once in hours 70000 to 70100.

    """)
}
