import system { FakeLog, FakeStdout }

test "only the chart that's drawn largest first has badly hidden symbols" {
  var stdout = FakeStdout.new()
  code = with Console = edit stdout, Log = FakeLog.new() { main() }
  expect code == 0

  (left, right) = stdout.out.utf8_lossy().cut_text("Arranged: the worst-off shows 34%")
  expect left.contains("Largest first: the worst-off shows 5%") and left.contains("#ef6f5e")
  expect right is some(rest) and not rest.contains("#ef6f5e")
}
