import system { FakeLog, FakeStdout }

test "the demo shows each of the four outcomes" {
  var stdout = FakeStdout.new()
  code = with Console = edit stdout, Log = FakeLog.new() { main() }
  expect code == 0
  expect stdout.out.utf8_lossy().lines() == [
    "Name this number.   changed, at shop.py:2",
    "Remove this.        gone",
    "Can this time out?  placed at billing.py:4",
    "Is it ever empty?   ambiguous: email.py:2 or letters.py:2",
  ]
}
