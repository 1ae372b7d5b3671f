// Checks the warning about a layout whose visual order isn't the keyboard's.

import gridstyles { Breakpoint, Layout, OrderMismatch, Page, Reading, Warning, styles }
import random
import ../helpers/cases
import ../helpers/generated { Cut, Cuts, Narrow }
import ../helpers/model { Seen }
import ../helpers/pages { page_of, warnings_of }

test "only the layout that reorders the regions is warned about" {
  page = Page {
    name: "p",
    keyboard_order: ["main", "ad", "nav"],
    base: :rows([(4, :region("main")), (1, :region("nav"))]),
    breakpoints: [
      Breakpoint { min_width: 600, layout: :columns([(1, :region("nav")), (4, :region("main"))]) },
      Breakpoint { min_width: 900, layout: :columns([(4, :region("main")), (1, :region("ad"))]) },
    ],
  }

  expect warnings_of(page)
    == [`the layout from 600px shows ["nav", "main"], but a keyboard visits ["main", "nav"]`]
}

test "a stacked sidebar is read by rows, unless the page asks for its nesting" {
  sidebar: Layout = :rows([(1, :region("nav")), (1, :region("filters"))])
  page = Page {
    name: "p",
    keyboard_order: ["nav", "filters", "main"],
    base: :columns([(1, sidebar), (3, :region("main"))]),
  }

  expect warnings_of(page) == [
    `the layout from 0px shows ["nav", "main", "filters"], but a keyboard visits ["nav", "filters", "main"]`,
  ]

  expect warnings_of(Page { ..page, reading: :by_nesting }) == []
  expect warnings_of(Page {
    ..page,
    reading: :by_nesting,
    keyboard_order: ["nav", "main", "filters"],
  })
    == [
      `the layout from 0px shows ["nav", "filters", "main"], but a keyboard visits ["nav", "main", "filters"]`,
    ]
}

fn is_read_before(a: Seen, b: Seen) -> Bool {
  a.y.offset.is_below(b.y.offset) or (a.y.offset == b.y.offset and a.x.offset.is_below(b.x.offset))
}

test "a layout is out of order exactly when the keyboard jumps back" (cuts: List<Cut>) {
  keyboard_order = generated.numbered(each(2, 3, 6))
  base = generated.layout_from(cuts, keyboard_order)
  shown = model.requested(base)
  visited = keyboard_order.filter_map(name => shown.first_where(region => region.name == name))

  var jumps_back = false
  for i in 1..visited.size {
    if is_read_before(visited[i], visited[i - 1]) { jumps_back = true }
  }

  warnings = styles(Page { name: "p", keyboard_order, base }).warnings
  expect warnings.size == if jumps_back { 1 } else { 0 }
}

// The warning that one of a page's layouts deserves, if any.
fn order_warning(page: Page, min_width: Int, layout: Layout) -> Warning? {
  var shown = model.requested(layout)
  if page.reading == :by_rows { shown.sort_with(is_read_before) }
  visual = shown.map(region => region.name)
  keyboard = page.keyboard_order.filter(name => visual.has(name))
  if visual == keyboard { return none }
  :out_of_order(OrderMismatch { min_width, visual, keyboard })
}

test "each layout that's out of order has its own warning, from the narrowest to the widest" (
  base: Cuts,
  wider: List<(Narrow, Cuts)>,
  reading: Reading,
  seed: u64,
) {
  var page = Page { ..generated.page_from(base, wider), reading }, rng = random.new(seed)
  rng.shuffle(edit page.keyboard_order)

  expect styles(page).warnings == pages.layouts_of(page)
    .filter_map(((min_width, layout)) => order_warning(page, min_width, layout))
}

test "the order by rows is that of a very large container" {
  page = page_of(cases.two_stacks())
  expect warnings_of(Page { ..page, keyboard_order: ["a", "c", "b", "d"] }) == []
  expect warnings_of(Page { ..page, keyboard_order: ["a", "c", "d", "b"] }) == [
    `the layout from 0px shows ["a", "c", "b", "d"], but a keyboard visits ["a", "c", "d", "b"]`,
  ]
}
