import system { FakeLog, FakeStdout }

test "the demo prints each title's holders from the first" {
  var stdout = FakeStdout.new()
  code = with Console = edit stdout, Log = FakeLog.new() { main() }
  printed = stdout.out.utf8_lossy()
  expect code == 0 and printed.starts_with("By 1500, 4587 people have lived, and 1575 are alive.")
  expect printed.contains(
    "  1200  Aldous Vale (1170-1247), first holder\n  1247  Hugh Vale (1195-1255), son\n"
  )
}
