import system { FakeStdout }

test "the quote reads its reply in the step after it's woken" {
  var stdout = FakeStdout.new()
  with Console = edit stdout { _ = main() }
  expect stdout.out.utf8_lossy() == "$420\n"
}
