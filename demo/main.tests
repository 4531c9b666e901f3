import system { FakeLog, FakeStdout }

test "the picture has six trees, and none of them has died" {
  var stdout = FakeStdout.new()
  _ = with Console = edit stdout, Log = FakeLog.new() { main() }
  svg = stdout.out.utf8_lossy()
  expect svg.starts_with("<svg ") and svg.count("<g ") == 6
  expect svg.split_text("<g ").count(panel => panel.count("<line ") > 100) == 6
}
