import system { FakeLog, FakeStdout }

test "the demo draws five audiences, and owns up to a region that it made up" {
  var stdout = FakeStdout.new(), log = FakeLog.new()
  code = with Console = edit stdout, Log = edit log { main() }
  expect code == 0
  expect stdout.out.utf8_lossy().count("<circle") == 5
  expect log.lines.any(
    line => line.contains("Website & Newsletter & Podcast & Members only: wanted 0")
  )
}
