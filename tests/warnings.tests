import big { Integer }
import gridstyles { Breakpoint, Layout, OrderMismatch, Overflow, Page, Reading, Warning, styles }
import random
import ./helpers/cases { fixed, in_a_line }
import ./helpers/generated { Cut, Cuts, Narrow }
import ./helpers/model { Seen }
import ./helpers/pages { page_of, starting_at, warnings_of }

test "only the layout that reorders the regions is warned about" {
  page = Page {
    name: "p",
    keyboard_order: ["main", "ad", "nav"],
    base: :rows([(4, :region("main")), (1, :region("nav"))]),
    breakpoints: [
      Breakpoint { min_width: 600, layout: :columns([(1, :region("nav")), (4, :region("main"))]) },
      Breakpoint { min_width: 900, layout: :columns([(4, :region("main")), (1, :region("ad"))]) },
    ],
  }

  expect warnings_of(page)
    == [`the layout from 600px shows ["nav", "main"], but a keyboard visits ["main", "nav"]`]
}

test "a stacked sidebar is read by rows, unless the page asks for its nesting" {
  sidebar: Layout = :rows([(1, :region("nav")), (1, :region("filters"))])
  page = Page {
    name: "p",
    keyboard_order: ["nav", "filters", "main"],
    base: :columns([(1, sidebar), (3, :region("main"))]),
  }

  expect warnings_of(page) == [
    `the layout from 0px shows ["nav", "main", "filters"], but a keyboard visits ["nav", "filters", "main"]`,
  ]

  expect warnings_of(Page { ..page, reading: :by_nesting }) == []
  expect warnings_of(Page {
    ..page,
    reading: :by_nesting,
    keyboard_order: ["nav", "main", "filters"],
  })
    == [
      `the layout from 0px shows ["nav", "filters", "main"], but a keyboard visits ["nav", "main", "filters"]`,
    ]
}

fn is_read_before(a: Seen, b: Seen) -> Bool {
  a.y.offset.is_below(b.y.offset) or (a.y.offset == b.y.offset and a.x.offset.is_below(b.x.offset))
}

test "there's a warning exactly when the keyboard jumps back" (cuts: List<Cut>) {
  keyboard_order = generated.numbered(each(2, 3, 6))
  base = generated.layout_from(cuts, keyboard_order)
  shown = model.requested(base)
  visited = keyboard_order.filter_map(name => shown.first_where(region => region.name == name))

  var jumps_back = false
  for i in 1..visited.size {
    if is_read_before(visited[i], visited[i - 1]) { jumps_back = true }
  }

  warnings = styles(Page { name: "p", keyboard_order, base }).warnings
  expect warnings.size == if jumps_back { 1 } else { 0 }
}

// The warning that one of a page's layouts deserves, if any.
fn order_warning(page: Page, min_width: Int, layout: Layout) -> Warning? {
  var shown = model.requested(layout)
  if page.reading == :by_rows { shown.sort_with(is_read_before) }
  visual = shown.map(region => region.name)
  keyboard = page.keyboard_order.filter(name => visual.has(name))
  if visual == keyboard { return none }
  :out_of_order(OrderMismatch { min_width, visual, keyboard })
}

test "each layout that's out of order has its own warning, from the narrowest to the widest" (
  base: Cuts,
  wider: List<(Narrow, Cuts)>,
  reading: Reading,
  seed: u64,
) {
  var page = Page { ..generated.page_from(base, wider), reading }, rng = random.new(seed)
  rng.shuffle(edit page.keyboard_order)

  expect styles(page).warnings == pages.layouts_of(page)
    .filter_map(((min_width, layout)) => order_warning(page, min_width, layout))
}

test "a layout can earn both warnings, and each names that layout's width" {
  keyboard_order = generated.numbered(10_000)
  backward = keyboard_order.reversed()
  page = Page {
    name: "p",
    keyboard_order,
    base: in_a_line(:x, ["r1", "r0"]),
    breakpoints: [
      Breakpoint { min_width: 1200, layout: in_a_line(:x, keyboard_order) },
      Breakpoint { min_width: 900, layout: in_a_line(:x, ["r0", "r1"]) },
      Breakpoint { min_width: 600, layout: in_a_line(:x, backward) },
    ],
  }

  warnings = styles(page).warnings
  expect warnings == [
    :out_of_order(OrderMismatch { min_width: 0, visual: ["r1", "r0"], keyboard: ["r0", "r1"] }),
    :out_of_order(OrderMismatch { min_width: 600, visual: backward, keyboard: keyboard_order }),
    :too_many_tracks(600),
    :too_many_tracks(1200),
  ]

  expect "{warnings[3]}".starts_with("the layout from 1200px has more")
}

test "a grid with more lines than a browser has to handle is warned about" {
  count = each(9_999, 10_000)
  keyboard_order = generated.numbered(count)
  base = in_a_line(each(:y, :x), keyboard_order)
  warning = "the layout from 0px has more than the 10000 grid lines that every browser can place"
  expect warnings_of(Page { name: "p", keyboard_order, base }).join("")
    == if count == 9_999 { "" } else { warning }
}

test "the blank after a row of fixed parts is a track too, and may be one too many" {
  count = each(9_998, 9_999)
  page = page_of(:sized_columns(generated.numbered(count).map(name => fixed(1, name))))
  too_wide = Warning.too_wide(Overflow { min_width: 0, smallest_width: Integer.from_int(count) })
  expected: List<Warning> = if count == 9_999 {
    [:too_many_tracks(0), too_wide]
  } else {
    [too_wide]
  }

  expect styles(page).warnings == expected
}

expect warnings_of(page_of(cases.dashboard())) == []

expect warnings_of(page_of(cases.toolbar())) == [
  "the layout from 0px scrolls sideways, since it needs 336px",
  `the layout from 0px fits a width of 240px, but needs 336px to keep the edges of "left" and "search" in order`,
]

expect warnings_of(starting_at(720, cases.toolbar())) == []

expect warnings_of(starting_at(959, cases.growing_logo())) == [
  "the layout from 959px scrolls sideways, since it needs 960px",
  `the layout from 959px fits a width of 240px, but needs 960px to keep the edges of "menu" and "logo" in order`,
]

expect warnings_of(starting_at(960, cases.growing_logo())) == []

test "a layout that fits in 320 pixels isn't too wide, however tall it is" {
  start = each(1, 319, 320)
  expect warnings_of(starting_at(start, :sized_columns([fixed(320, "a")]))) == []
  expect warnings_of(starting_at(start, :sized_columns([fixed(321, "a")]))).size == 1
  expect warnings_of(starting_at(start, :sized_rows([fixed(5_000, "a")]))) == []
}

test "a smallest width is given in full, however large it is" {
  most = Int.max_value()
  expect warnings_of(page_of(:sized_columns([fixed(most, "a"), fixed(most, "b")])))
    == ["the layout from 0px scrolls sideways, since it needs 18446744073709551614px"]
}

test "the order by rows is that of a very large container" {
  page = page_of(cases.two_stacks())
  expect warnings_of(Page { ..page, keyboard_order: ["a", "c", "b", "d"] }) == []
  expect warnings_of(Page { ..page, keyboard_order: ["a", "c", "d", "b"] }) == [
    `the layout from 0px shows ["a", "c", "b", "d"], but a keyboard visits ["a", "c", "d", "b"]`,
  ]
}
