import system { FakeLog, FakeStdout }

fn picture() -> Text {
  var stdout = FakeStdout.new()
  code = with Console = edit stdout, Log = FakeLog.new() { main() }
  expect code == 0
  stdout.out.utf8_lossy()
}

const bottom_left = "translate(0 440)"

test "in the top row, only the chart that's drawn largest first has badly hidden symbols" {
  svg = picture()
  (left, right) = svg.cut_text(bottom_left).0.cut_text("Arranged: the worst-off shows 34%")
  expect left.contains("Largest first: the worst-off shows 5%") and left.contains("#ef6f5e")
  expect right is some(rest) and not rest.contains("#ef6f5e")
}

test "in the bottom row, only the order that ignores how it's drawn has badly hidden symbols" {
  svg = picture()
  row = svg.cut_text(bottom_left).1 else panic("there's a bottom row")
  (left, rest) = row.cut_text("translate(400 440)")
  right = rest else panic("the row has two charts")
  expect left.contains("The same order: the worst-off shows 5%") and left.contains("#ef6f5e")
  expect right.contains("as drawn: the worst-off shows 26%") and not right.contains("#ef6f5e")
}
