import system { FakeLog, FakeStdout }

test "the demo draws five audiences, and owns up to a region that it made up" {
  var stdout = FakeStdout.new(), log = FakeLog.new()
  code = with Console = edit stdout, Log = edit log { main() }
  expect code == 0
  picture = stdout.out.utf8_lossy()
  expect picture.count("<circle") == 5

  // Each of five names and eleven counts is written or listed, and all at one size.
  expect picture.count("<text") == 16 and picture.count("font-size") == 1
  expect log.lines.any(
    line => line.contains("Website & Newsletter & Podcast & Members only: wanted 0")
  )
}
