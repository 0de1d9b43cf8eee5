import system { FakeLog, FakeStdout }

test "the picture has names and counts, and is far smaller than its trace" {
  var stdout = FakeStdout.new()
  code = with Console = edit stdout, Log = FakeLog.new() { main() }
  picture = stdout.out.utf8_lossy()
  expect code == 0 and picture.starts_with("<svg")
  expect picture.contains(">compile core<")
    and picture.contains(">step ")
    and picture.contains(">×")
  expect picture.count("<rect") < build_trace.make().spans.size / 100
}
