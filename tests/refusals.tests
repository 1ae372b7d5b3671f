// Checks that a mistake is refused wherever it is in a page, and that the error says where.

import gridstyles { Breakpoint, Layout, Page, flatten, styles }
import ./helpers/cases { fixed, weighted }
import ./helpers/generated { Cuts, Narrow }

// Puts `added` beside one of the page's layouts, and returns the width at which that one starts.
fn add_to_a_layout(edit page: Page, choice: u8, added: Layout) -> Int {
  at = Int(choice) % (page.breakpoints.size + 1)
  if at == page.breakpoints.size {
    page.base = :rows([(1, page.base), (1, added)])
    return 0
  }

  edit breakpoint = page.breakpoints[at]
  breakpoint.layout = :columns([(1, added), (1, breakpoint.layout)])
  breakpoint.min_width
}

test "an unlisted region is refused in any layout" (
  base: Cuts,
  wider: List<(Narrow, Cuts)>,
  choice: u8,
) {
  var page = generated.page_from(base, wider)
  width = add_to_a_layout(edit page, choice, :region("A"))
  expect styles(page) fails :unlisted_region(at, "A") and at == width
}

test "a repeated region is refused in any layout, even if its boxes touch" (
  base: Cuts,
  wider: List<(Narrow, Cuts)>,
  choice: u8,
) {
  var page = generated.page_from(base, wider)
  page.keyboard_order.push("z")
  width = add_to_a_layout(edit page, choice, :columns([(1, :region("z")), (1, :region("z"))]))
  expect styles(page) fails :bad_layout(at, :repeated_region("z")) and at == width
}

test "breakpoints are refused exactly when two have the same width" (widths: List<Narrow>) {
  breakpoints = widths.map(min_width => Breakpoint { min_width, layout: :empty })
  page = Page { name: "p", keyboard_order: [], base: :empty, breakpoints }
  if Set.of(widths).size == widths.size {
    expect styles(page) succeeds
  } else {
    expect styles(page) fails :repeated_width(at) and widths.count(width => width == at) > 1
  }
}

test "a layout that's too deep is refused before anything else walks it" {
  var layout = Layout.region("core")
  for _ in 1..each(1_001, 200_000) { layout = :columns([(1, layout)]) }
  expect flatten(layout) fails :too_deep

  breakpoints = [Breakpoint { min_width: 600, layout }]
  page = Page { name: "p", keyboard_order: ["core"], base: :empty, breakpoints }
  expect styles(page) fails :bad_layout(600, :too_deep)
}

// A part of 11 pixels is inside one of 10, above a region with this name.
fn crowded_above(name: Str) -> Page {
  crowded = Layout.sized_rows([fixed(11, "a")])
  base = Layout.sized_rows([(:pixels(10), crowded), weighted(1, name)])
  Page { name: "p", keyboard_order: ["a"], base }
}

test "a repeated region is reported before a lack of room, and that before an unlisted region" {
  expect styles(crowded_above("a")) fails :bad_layout(0, :repeated_region("a"))
  expect styles(crowded_above("z")) fails :bad_layout(0, :no_room)
}

test "a name that's listed twice is reported before a mistake in a layout" {
  page = Page { name: "p", keyboard_order: ["a", "a"], base: :region("z") }
  expect styles(page) fails :listed_twice("a")
}

test "breakpoints are checked in the order that they're given, before their widths are compared" {
  breakpoints = [
    Breakpoint { min_width: 900, layout: :region("y") },
    Breakpoint { min_width: 600, layout: :region("z") },
    Breakpoint { min_width: 600, layout: :region("a") },
  ]

  page = Page { name: "p", keyboard_order: ["a"], base: :region("a"), breakpoints }
  expect styles(page) fails :unlisted_region(900, "y")
}

test "of two names that classes rule out, the first in the keyboard's order is reported" {
  page = Page { name: "home", keyboard_order: ["home", "a b"], base: :empty, selectors: :classes }
  expect styles(page) fails :shares_page_class("home")
  expect styles(Page { ..page, keyboard_order: ["a b", "home"] }) fails :not_a_class("a b")
}
