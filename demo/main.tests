import system { FakeLog, FakeStdout }

test "each home slows down for the storm, and speeds up again after it" {
  var stdout = FakeStdout.new()
  code = with Console = edit stdout, Log = FakeLog.new() { main() }
  expect code == 0

  text = stdout.out.utf8_lossy()
  speeds =
    text.lines().filter(line => line.starts_with(" ")).filter_map(line => line.words().get(1))
  expect speeds == ["65.0", "39.0", "19.5", "39.0", "13.0", "silent", "65.0", "39.0", "19.5"]
}
