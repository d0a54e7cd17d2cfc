import system { FakeLog, FakeStdout }

test "the demo prints each title's holders from the first" {
  var stdout = FakeStdout.new()
  code = with Console = edit stdout, Log = FakeLog.new() { main() }
  printed = stdout.out.utf8_lossy()
  expect code == 0 and printed.starts_with("By 1500, 4597 people have lived, and 1577 are alive.")
  expect printed.contains(
    "  1200  Aldous Vale (1170-1247), first holder\n  1247  Hugh Vale (1195-1255), son\n"
  )
}

test "the demo ends with a battle and a usurper" {
  var stdout = FakeStdout.new()
  code = with Console = edit stdout, Log = FakeLog.new() { main() }
  expect code == 0
  expect stdout.out.utf8_lossy().trim().ends_with("""
    A battle in 1500
      Alban Vale (1435-1500) falls
      Winifred Carver (1463-1500) falls
      Freya Dunn (1466-1500) falls
      Leif Carver (born 1490) inherits The Crown, which sons inherit before daughters

    A usurper in 1500
      Walter Ingram (born 1449) takes the crown from Leif Carver (born 1490)
      heir  Ulric Ingram (born 1474), son
      heir  Edith Ingram (born 1493), granddaughter
      heir  Clara Ingram (born 1499), granddaughter
    """)
}
