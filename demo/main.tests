import system { FakeLog, FakeStdout }

test "the colonel's fact clashes with two others, but not with the maid's" {
  var stdout = FakeStdout.new()
  code = with Console = edit stdout, Log = FakeLog.new() { main() }
  expect code == 0
  expect stdout.out.utf8_lossy() == """
    Safe to hall: apart
    House to shed: south_east or south or south_west
    No contradiction was found. Crash to walk: before
    The crash wasn't during the walk, because:
      crash [during] dinner (the cook)
      dinner [before or meets] walk (the butler)
    These facts can't all be true:
      crash [during] dinner (the cook)
      dinner [before or meets] walk (the butler)
      crash [during or finishes] walk (the colonel)

    """
}
