import system { FakeLog, FakeStdout }

test "the picture has seven trees, none of them has died, and the last is in fruit" {
  var stdout = FakeStdout.new()
  _ = with Console = edit stdout, Log = FakeLog.new() { main() }
  svg = stdout.out.utf8_lossy()
  expect svg.starts_with("<svg ") and svg.count("<g ") == 7
  expect svg.split_text("<g ").count(panel => panel.count("<line ") > 100) == 7
  fruits = svg.split_text("<g ").map(panel => panel.count("<circle "))
  expect fruits[..7].sum() == 0 and fruits[7] > 100
}
