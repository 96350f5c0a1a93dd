import system { FakeLog, FakeStdout }

test "the desk counts every order" {
  var stdout = FakeStdout.new()
  code = with Console = edit stdout, Log = FakeLog.new() { main() }
  text = stdout.out.utf8_lossy()
  expect code == 0 and text.contains("which sum to 160000\n")
  expect text.contains("commits     160000\n") and text.count("shared lock") == 2
}
