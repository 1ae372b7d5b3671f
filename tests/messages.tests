// Checks what a person reads when a warning or an error is logged, as the README does, or printed.

import gridstyles { Layout, LayoutError, Page, PageError, Warning, styles }
import system { FakeLog }
import ./helpers/cases { fixed, in_a_line, weighted }
import ./helpers/pages { page_of }

fn logged<T: Shown>(message: T) -> Text {
  with Log = FakeLog.new() {
    Log.line("{message}")
    Log.lines.join("\n")
  }
}

test "the warning about a large dashboard is logged with both of its orders" {
  names = List.filled_by(each(80, 9_999), i => "dashboard-tile-{i}")
  page = Page { name: "p", keyboard_order: names.reversed(), base: in_a_line(:y, names) }
  (visual, keyboard) = logged(styles(page).warnings[0]).cut_text("a keyboard visits")
  expect visual.count("dashboard-tile-") == names.size
  expect (keyboard else "").count("dashboard-tile-") == names.size
}

test "an error is logged as a sentence" {
  expect styles(Page { name: "p", keyboard_order: ["main"], base: :region("mian") }) fails problem
    and logged(problem) == `in the layout from 0px, the region "mian" isn't in keyboard_order`
}

test "a name can't add a line of its own to a printed warning" {
  names: List<Text> = ["a", "b\nerror: the disk is full"]
  page = Page { name: "p", keyboard_order: names.reversed(), base: in_a_line(:y, names) }
  expect "{styles(page).warnings[0]}".lines().size == 1
}

test "a warning about sizes quotes, escapes and shortens a name as an error does" {
  name = each("plain", "", "b\nerror: \"full\"", "é".repeat(2_000))
  quoted = "{LayoutError.repeated_region(name)}"
    .replace("the region ", "")
    .replace(" appears more than once", "")

  squeezed = page_of(:sized_rows([fixed(400, "a"), weighted(1, name)]))
  expect logged(styles(squeezed).warnings[0]).contains("leaves [{quoted}] under")

  tenth = Layout.sized_rows([weighted(1, "a"), weighted(9, "c")])
  stretched = page_of(:columns([(1, :sized_rows([fixed(300, name)])), (1, tenth)]))
  expect logged(styles(stretched).warnings[0]).contains("edges of {quoted} and")
}

fn expect_one_whole_line<T: Shown>(message: T) {
  printed = "{message}"
  expect not printed.char_list().any(char => char.is_unsafe_to_print())
  expect logged(message) == printed
}

// The cases are drawn from the types, so one that's added later is tested too.
test "any warning is one line, and a log has all of it" (warning: Warning) {
  expect_one_whole_line(warning)
}

test "any error is one line, and a log has all of it" (page: PageError, layout: LayoutError) {
  expect_one_whole_line(page)
  expect_one_whole_line(layout)
}
