import system { FakeStdout }

test "the search takes the cheapest fare that has come when its time is up" {
  var stdout = FakeStdout.new()
  with Console = edit stdout { _ = main() }
  expect stdout.out.utf8_lossy() == "$420 at 150, without Gamma\n"
}
