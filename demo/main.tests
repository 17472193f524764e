import system { FakeLog, FakeStdout }

test "the shared leg outlives Ann's search, and every seat is released once" {
  var stdout = FakeStdout.new()
  with Console = edit stdout, Log = FakeLog.new() { _ = main() }
  expect stdout.out.utf8_lossy() == """
    Ann (200) searches from London to Denver, and Bo (60) from Boston.
      london_denver: priority 200
      london_boston: priority 120
      boston_denver: priority 120
      boston_chicago: priority 10
      chicago_denver: priority 10
    Ann gives up. Bo still wants the leg that they share.
      london_boston: canceled, seat released
      london_denver: canceled, seat released
      boston_denver: priority 60
      boston_chicago: priority 10
      chicago_denver: priority 10
    Bo's search runs to its end.
      boston_denver: quoted, seat released
      chicago_denver: canceled, seat released
      boston_chicago: canceled, seat released
    Bo's fare is $200, and 0 seats are still held.

    """
}
