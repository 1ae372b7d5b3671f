import gridstyles { Breakpoint, Layout, Page, Weight, styles }
import ./model { Cut, Seen }

fn messages(page: Page) -> List<Text> { styles(page).warnings.map(warning => "{warning}") }

test "only the layout that reorders the regions is warned about" {
  page = Page {
    name: "p",
    keyboard_order: ["main", "ad", "nav"],
    base: :rows([(4, :region("main")), (1, :region("nav"))]),
    breakpoints: [
      Breakpoint { min_width: 600, layout: :columns([(1, :region("nav")), (4, :region("main"))]) },
      Breakpoint { min_width: 900, layout: :columns([(4, :region("main")), (1, :region("ad"))]) },
    ],
  }

  expect messages(page)
    == ["the layout from 600px shows nav, main, but a keyboard visits main, nav"]
}

test "a stacked sidebar is read by rows, unless the page asks for its nesting" {
  sidebar: Layout = :rows([(1, :region("nav")), (1, :region("filters"))])
  page = Page {
    name: "p",
    keyboard_order: ["nav", "filters", "main"],
    base: :columns([(1, sidebar), (3, :region("main"))]),
  }

  expect messages(page)
    == ["the layout from 0px shows nav, main, filters, but a keyboard visits nav, filters, main"]

  expect messages(Page { ..page, reading: :by_nesting }) == []
  expect messages(Page { ..page, reading: :by_nesting, keyboard_order: ["nav", "main", "filters"] })
    == ["the layout from 0px shows nav, filters, main, but a keyboard visits nav, main, filters"]
}

fn is_read_before(a: Seen, b: Seen) -> Bool {
  a.y.offset.is_below(b.y.offset) or (a.y.offset == b.y.offset and a.x.offset.is_below(b.x.offset))
}

test "there's a warning exactly when the keyboard jumps back" (cuts: List<Cut>) {
  keyboard_order = model.numbered(each(2, 3, 6))
  base = model.layout_from(cuts, keyboard_order)
  shown = model.requested(base)
  visited = keyboard_order.filter_map(name => shown.first_where(region => region.name == name))

  var jumps_back = false
  for i in 1..visited.size {
    if is_read_before(visited[i], visited[i - 1]) { jumps_back = true }
  }

  warnings = styles(Page { name: "p", keyboard_order, base }).warnings
  expect warnings.size == if jumps_back { 1 } else { 0 }
}

test "a grid with more lines than a browser has to handle is warned about" {
  count = each(9_999, 10_000)
  keyboard_order = model.numbered(count)
  parts = List<(Weight, Layout)>.filled_by(count, i => (1, :region(keyboard_order[i])))
  base: Layout = if each(true, false) { :rows(parts) } else { :columns(parts) }
  warning = "the layout from 0px has more than the 10000 grid lines that every browser can place"
  expect messages(Page { name: "p", keyboard_order, base }).join("")
    == if count == 9_999 { "" } else { warning }
}
