import system { FakeLog, FakeStdout }

test "the demo prints a page with its styles" {
  var stdout = FakeStdout.new()
  code = with Console = edit stdout, Log = FakeLog.new() { main() }
  expect code == 0

  html = stdout.out.utf8_lossy()
  expect html.contains("@media (width >= 1100px)")
  expect html.contains("grid-template-rows: 64px minmax(0, 2fr) minmax(0, 5fr);")
  expect html.contains("grid-template-columns: 240px minmax(0, 5fr)")
  expect html.contains(`<a href="#" data-region="menu">`)
}

test "only the desktop layout is out of order" {
  expect gridstyles.styles(dashboard()).warnings is [:out_of_order(mismatch)]
    and mismatch.min_width == 1100
}
