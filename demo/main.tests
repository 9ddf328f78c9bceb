import system { FakeLog, FakeStdout }

test "the demo prints the slots" {
  var stdout = FakeStdout.new()
  code = with Console = edit stdout, Log = FakeLog.new() { main() }
  expect code == 0
  expect stdout.out.utf8_lossy() == """
    Every full slot:
      Algebra, Biology, Chemistry
      Biology, Drama
      Chemistry, English
    Those with Chemistry that need at most two rooms:
      Chemistry, English
    The busiest has 5 students: Biology, Drama
    A timetable for two rooms and four seats, which needs at least 3 slots:
      1. Algebra, Biology
      2. Chemistry, English
      3. Drama

    """
}
