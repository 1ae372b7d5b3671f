// Checks that a mistake is refused wherever it is in a page, and that the error says where.

import gridstyles { Breakpoint, Layout, Page, flatten, styles }
import ./model { Cuts, Narrow }

// Puts `added` beside one of the page's layouts, and returns the width at which that one starts.
fn add_to_a_layout(edit page: Page, choice: u8, added: Layout) -> Int {
  at = Int(choice) % (page.breakpoints.size + 1)
  if at == page.breakpoints.size {
    page.base = :rows([(1, page.base), (1, added)])
    return 0
  }

  edit breakpoint = page.breakpoints[at]
  breakpoint.layout = :columns([(1, added), (1, breakpoint.layout)])
  breakpoint.min_width
}

test "an unlisted region is refused in any layout" (
  base: Cuts,
  wider: List<(Narrow, Cuts)>,
  choice: u8,
) {
  var page = model.page_from(base, wider)
  width = add_to_a_layout(edit page, choice, :region("A"))
  expect styles(page) fails :unlisted_region(at, "A") and at == width
}

test "a repeated region is refused in any layout, even if its boxes touch" (
  base: Cuts,
  wider: List<(Narrow, Cuts)>,
  choice: u8,
) {
  var page = model.page_from(base, wider)
  page.keyboard_order.push("z")
  width = add_to_a_layout(edit page, choice, :columns([(1, :region("z")), (1, :region("z"))]))
  expect styles(page) fails :bad_layout(at, :repeated_region("z")) and at == width
}

test "breakpoints are refused exactly when two have the same width" (widths: List<Narrow>) {
  breakpoints = widths.map(min_width => Breakpoint { min_width, layout: :empty })
  page = Page { name: "p", keyboard_order: [], base: :empty, breakpoints }
  if Set.of(widths).size == widths.size {
    expect styles(page) succeeds
  } else {
    expect styles(page) fails :repeated_width(at) and widths.count(width => width == at) > 1
  }
}

test "a layout that's too deep is refused before anything else walks it" {
  var layout = Layout.region("core")
  for _ in 1..each(1_001, 200_000) { layout = :columns([(1, layout)]) }
  expect flatten(layout) fails :too_deep

  breakpoints = [Breakpoint { min_width: 600, layout }]
  page = Page { name: "p", keyboard_order: ["core"], base: :empty, breakpoints }
  expect styles(page) fails :bad_layout(600, :too_deep)
}
