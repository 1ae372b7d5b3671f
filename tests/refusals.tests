// Checks that a mistake is refused wherever it is in a page, and that the error says where.

import gridstyles { Breakpoint, Layout, Page, PageError, flatten, styles }
import ./helpers/cases { fixed, header_and_main, inside_fixed, weighted }
import ./helpers/generated { Cuts, Narrow }
import ./helpers/pages { home, with_classes }

// Puts `added` beside one of the page's layouts, and returns the width at which that one starts.
fn add_to_a_layout(edit page: Page, choice: u8, added: Layout) -> Int {
  at = Int(choice) % (page.breakpoints.size + 1)
  if at == page.breakpoints.size {
    page.base = :rows([(1, page.base), (1, added)])
    return 0
  }

  edit breakpoint = page.breakpoints[at]
  breakpoint.layout = :columns([(1, added), (1, breakpoint.layout)])
  breakpoint.min_width
}

test "an unlisted region is refused in any layout" (
  base: Cuts,
  wider: List<(Narrow, Cuts)>,
  choice: u8,
) {
  var page = generated.page_from(base, wider)
  width = add_to_a_layout(edit page, choice, :region("A"))
  expect styles(page) fails :unlisted_region(at, "A") and at == width
}

test "a repeated region is refused in any layout, even if its boxes touch" (
  base: Cuts,
  wider: List<(Narrow, Cuts)>,
  choice: u8,
) {
  var page = generated.page_from(base, wider)
  page.keyboard_order.push("z")
  width = add_to_a_layout(edit page, choice, :columns([(1, :region("z")), (1, :region("z"))]))
  expect styles(page) fails :bad_layout(at, :repeated_region("z")) and at == width
}

test "breakpoints are refused exactly when two have the same width" (widths: List<Narrow>) {
  breakpoints = widths.map(min_width => Breakpoint { min_width, layout: :empty })
  page = Page { name: "p", keyboard_order: [], base: :empty, breakpoints }
  if Set.of(widths).size == widths.size {
    expect styles(page) succeeds
  } else {
    expect styles(page) fails :repeated_width(at) and widths.count(width => width == at) > 1
  }
}

test "a layout that's too deep is refused before anything else walks it" {
  var layout = Layout.region("core")
  for _ in 1..each(1_001, 200_000) { layout = :columns([(1, layout)]) }
  expect flatten(layout) fails :too_deep

  breakpoints = [Breakpoint { min_width: 600, layout }]
  page = Page { name: "p", keyboard_order: ["core"], base: :empty, breakpoints }
  expect styles(page) fails :bad_layout(600, :too_deep)
}

// A part of 11 pixels is inside one of 10, above a region with this name.
fn crowded_above(name: Str) -> Page {
  crowded = Layout.sized_rows([fixed(11, "a")])
  base = Layout.sized_rows([(:pixels(10), crowded), weighted(1, name)])
  Page { name: "p", keyboard_order: ["a"], base }
}

test "a repeated region is reported before a lack of room, and that before an unlisted region" {
  expect styles(crowded_above("a")) fails :bad_layout(0, :repeated_region("a"))
  expect styles(crowded_above("z")) fails :bad_layout(0, :no_room)
}

test "a name that's listed twice is reported before a mistake in a layout" {
  page = Page { name: "p", keyboard_order: ["a", "a"], base: :region("z") }
  expect styles(page) fails :listed_twice("a")
}

test "breakpoints are checked in the order that they're given, before their widths are compared" {
  breakpoints = [
    Breakpoint { min_width: 900, layout: :region("y") },
    Breakpoint { min_width: 600, layout: :region("z") },
    Breakpoint { min_width: 600, layout: :region("a") },
  ]

  page = Page { name: "p", keyboard_order: ["a"], base: :region("a"), breakpoints }
  expect styles(page) fails :unlisted_region(900, "y")
}

test "of two names that classes rule out, the first in the keyboard's order is reported" {
  page = Page { name: "home", keyboard_order: ["home", "a b"], base: :empty, selectors: :classes }
  expect styles(page) fails :shares_page_class("home")
  expect styles(Page { ..page, keyboard_order: ["a b", "home"] }) fails :not_a_class("a b")
}

test "a name that's used twice is refused" {
  expect flatten(:rows([(1, :region("a")), (1, :region("a"))])) fails :repeated_region("a")
}

test "a page with a mistake gets no styles" {
  expect styles(Page {
    name: "p",
    keyboard_order: ["main"],
    base: :region("mian"),
  }) fails :unlisted_region(0, "mian")
}

test "a box that doesn't grow is refused if it has no room for its parts" {
  expect flatten(inside_fixed([fixed(40, "a"), fixed(25, "b")])) fails :no_room
  expect flatten(inside_fixed([fixed(64, "a"), weighted(1, "b")])) fails :no_room
  expect flatten(inside_fixed([(:pixels(65), :empty)])) fails :no_room
  expect flatten(inside_fixed([fixed(63, "a"), weighted(1, "b")])) succeeds
}

test "a weighted part of a fixed one doesn't grow, so it can be refused for having no room" {
  size = each(21, 22)
  third = (gridstyles.Extent.weight(1), Layout.sized_rows([fixed(size, "a")]))
  layout = inside_fixed([third, weighted(2, "b")])
  if size == 21 { expect flatten(layout) succeeds } else { expect flatten(layout) fails :no_room }
}

test "a row of fixed height has room for any width" {
  expect flatten(inside_fixed([(:weight(1), :sized_columns([fixed(5_000, "a")]))])) succeeds
}

test "an error about having no room says which layout is at fault" {
  layout = inside_fixed([fixed(40, "a"), fixed(25, "b")])
  breakpoints = [Breakpoint { min_width: 720, layout }]
  page = Page { name: "p", keyboard_order: ["a", "b", "c"], base: :empty, breakpoints }
  expect styles(page) fails problem
    and "{problem}"
      == "in the layout from 720px, "
        + "a box that doesn't grow with the container has no room for all of its parts"
}

test "a repeated region is refused with classes, as it is with attributes" {
  base: Layout = :rows([(1, :region("a")), (1, :region("a"))])
  page = Page { name: "home", keyboard_order: ["a"], base }
  expect styles(each(page, with_classes(page))) fails :bad_layout(0, :repeated_region("a"))
}

test "a name that no element can have as a class is refused, but only with classes" {
  name = each("", " ", "side bar", " a", "a ", "a\tb", "a\nb", "a\rb", "a\u{c}b")
  page = each(Page { ..home(header_and_main()), name }, home(:region(name)), Page {
    ..home(:region("a")),
    keyboard_order: ["a", name],
  })

  expect styles(page) succeeds
  expect styles(with_classes(page)) fails :not_a_class(refused) and refused == name
}

test "a region with the page's name is refused, but only with classes" {
  page = each(home(:region("home")), Page { ..home(:region("a")), keyboard_order: ["a", "home"] })
  expect styles(page) succeeds
  expect styles(with_classes(page)) fails :shares_page_class("home")
  expect styles(with_classes(Page { ..page, name: "Home" })) succeeds
}

fn error_of(page: Page) -> PageError? {
  _ = styles(page) catch problem { return problem }
  none
}

test "a mistake gets the same error with either selectors, even if a name won't do as a class" {
  name = each("home", "my home", "a")
  page = Page { name, keyboard_order: ["a", "b"], base: :region("a") }
  at_600 = Breakpoint { min_width: 600, layout: :empty }
  mistaken = each(
    Page { ..page, base: :region("c") },
    Page { ..page, base: cases.inside_fixed([fixed(65, "a")]) },
    Page { ..page, keyboard_order: ["a", "b", "b"] },
    Page { ..page, keyboard_order: ["a", "\u{0}"] },
    Page { ..page, breakpoints: [at_600, at_600] },
  )

  expect styles(mistaken) fails problem and error_of(with_classes(mistaken)) == problem
}
