import system { FakeLog, FakeStdout }

test "the demo tells its story" {
  var stdout = FakeStdout.new()
  code = with Console = edit stdout, Log = FakeLog.new() { main() }
  story = stdout.out.utf8_lossy()
  expect code == 0 and story.count("Ann is connected") == 3 and story.count("Bob is connected") == 1
  expect story.count("Ann receives data") == 1 and story.count("end: closed") == 2
  expect story.count("Bob sees the connection end: reset") == 1 and story.count("Bob accepts") == 2
}
