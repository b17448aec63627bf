import system { FakeLog, FakeStdout }

test "the demo keeps the lowest score, and drops the essay" {
  var stdout = FakeStdout.new()
  code = with Console = edit stdout, Log = FakeLog.new() { main() }
  expect code == 0
  expect stdout.out.utf8_lossy() == """
    Worksheet   counts
    Essay       dropped
    Lab         counts
    Field trip  excused
    Midterm 1   dropped
    Midterm 2   replaced by Make-up
    Make-up     counts in place of Midterm 2
    Final       counts
    Total: 78.75%, grade C

    """
}
