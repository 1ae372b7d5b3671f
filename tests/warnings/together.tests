// Checks all of a page's warnings at once: their order, and that they're just the ones that are
// worked out with plain fractions.

import big { Integer }
import gridstyles { Breakpoint, Layout, OrderMismatch, Page, flatten, styles }
import random
import ../helpers/cases { in_a_line, weighted }
import ../helpers/drawn
import ../helpers/fractions { Fraction, larger, whole }
import ../helpers/generated { Cuts, Fixing, Narrow }
import ../helpers/model { Container, Share }
import ../helpers/pages { page_of, warnings_of }

fn is_squeezed(side: Share, with_nothing_taken: Share) -> Bool {
  side.size.is_below(whole(1)) and side.size.is_below(with_nothing_taken.size)
}

fn squeezed_in(container: Container, layout: Layout) -> List<Text> {
  spared = model.with_nothing_taken(container, layout)
  var names = List<Text>()
  for i, region in model.requested_in(container, layout) {
    if is_squeezed(region.x, spared[i].x) or is_squeezed(region.y, spared[i].y) {
      names.push(region.name)
    }
  }

  names
}

// Finds the least whole size that the layout fits in, by bisection.
fn least_fit(enough: Integer, is_vertical: Bool, layout: Layout) -> Integer {
  var low = Integer.from_int(0), high = enough
  while low != high {
    middle = low.add(high).shr(1)
    if model.fits(fractions.of(middle), is_vertical, layout) {
      high = middle
    } else {
      low = middle.add_int(1)
    }
  }

  low
}

// An edge's place at the size in question, and in a very large container.
data Edge { owner: Text, here: Fraction, later: Fraction }

// Names the first two neighboring lines that have passed each other at this size.
fn crossed_at(size: Fraction, is_vertical: Bool, layout: Layout) -> Text {
  here = model.edges_at(size, is_vertical, layout)
  later = model.edges_at(model.very_large(), is_vertical, layout)
  regions = model.requested(layout)
  var lines = List<Edge>()
  for i in 2..here.size {
    lines.push(Edge { owner: regions[i / 2 - 1].name, here: here[i], later: later[i] })
  }

  for i in 0..2 {
    lines.push(Edge { owner: "the container", here: here[i], later: later[i] })
  }

  // The sort is stable, so each line keeps the first region that has an edge on it.
  lines.sort_with((a, b) => a.later.is_below(b.later))
  lines.dedup_by(line => line.later)
  for i in 1..lines.size {
    if lines[i].here.is_below(lines[i - 1].here) {
      return "\"{lines[i - 1].owner}\" and \"{lines[i].owner}\""
    }
  }

  panic("no lines have passed each other")
}

fn stretching(smallest: Fraction, screen: Fraction, is_vertical: Bool, layout: Layout) -> Text? {
  if not screen.is_below(smallest) { return none }

  fit = least_fit(smallest.top, is_vertical, layout)
  if fit == smallest.top { return none }

  side = if is_vertical { "height" } else { "width" }
  names = crossed_at(smallest.minus(whole(1)), is_vertical, layout)
  "fits a {side} of {fit}px, but needs {smallest.top}px to keep the edges of {names} in order"
}

fn listed(names: [Text]) -> Text { `["` + names.join(`", "`) + `"]` }

// Only the smallest size comes from the package, and ../smallest_size.tests checks that.
fn deserved(page: Page, min_width: Int, layout: Layout) -> List<Text> {
  smallest = drawn.smallest_container(flatten(layout))
  screen = model.sized(max(320, min_width), 320)
  var faults = List<Text>()

  // The generated keyboard order is often wrong, and that warning has to stay first.
  visual = model.requested(layout).map(region => region.name)
  keyboard = page.keyboard_order.filter(name => visual.has(name))
  if visual != keyboard {
    faults.push("shows {listed(visual)}, but a keyboard visits {listed(keyboard)}")
  }

  if screen.width.is_below(smallest.width) {
    faults.push("scrolls sideways, since it needs {smallest.width.top}px")
  }

  if stretching(smallest.width, screen.width, false, layout) is some(fault) { faults.push(fault) }
  if stretching(smallest.height, screen.height, true, layout) is some(fault) { faults.push(fault) }

  width = larger(screen.width, smallest.width)
  height = larger(screen.height, smallest.height)
  names = squeezed_in(Container { width, height }, layout)
  if not names.is_empty() {
    faults.push(
      "leaves {listed(names)} under a pixel in a container of {width.top}px by {height.top}px"
    )
  }

  faults.map(fault => "the layout from {min_width}px {fault}")
}

fn expect_deserved_warnings(page: Page) {
  expect warnings_of(Page { ..page, reading: :by_nesting })
    == pages.layouts_of(page).flat_map(((min_width, layout)) => deserved(page, min_width, layout))
}

test "each layout of a life-size page has just the warnings that it deserves" (seed: u64) {
  var rng = random.new(seed)
  for _ in 0..5 { expect_deserved_warnings(generated.life_size_page(edit rng)) }
}

test "each layout with tiny or enormous parts has just the warnings that it deserves" (
  base: Cuts,
  wider: List<(Narrow, Cuts)>,
  fixings: List<Fixing>,
) {
  expect_deserved_warnings(generated.fixed_page_from(base, wider, fixings))
}

test "a layout with no fixed part gets no warning about its size" (
  base: Cuts,
  wider: List<(Narrow, Cuts)>,
) {
  expect styles(generated.page_from(base, wider)).warnings
    .all(warning => warning is :out_of_order(_))
}

test "a layout can be out of order and have too many tracks, and each warning has its width" {
  keyboard_order = generated.numbered(10_000)
  backward = keyboard_order.reversed()
  page = Page {
    name: "p",
    keyboard_order,
    base: in_a_line(:x, ["r1", "r0"]),
    breakpoints: [
      Breakpoint { min_width: 1200, layout: in_a_line(:x, keyboard_order) },
      Breakpoint { min_width: 900, layout: in_a_line(:x, ["r0", "r1"]) },
      Breakpoint { min_width: 600, layout: in_a_line(:x, backward) },
    ],
  }

  warnings = styles(page).warnings
  expect warnings == [
    :out_of_order(OrderMismatch { min_width: 0, visual: ["r1", "r0"], keyboard: ["r0", "r1"] }),
    :out_of_order(OrderMismatch { min_width: 600, visual: backward, keyboard: keyboard_order }),
    :too_many_tracks(600),
    :too_many_tracks(1200),
  ]

  expect "{warnings[3]}".starts_with("the layout from 1200px has more")
}

test "warnings come as out of order, too wide, stretched width, stretched height and squeezed" {
  left =
    Layout.sized_rows([(:pixels(300), cases.with_gutters()), weighted(1, "e"), weighted(9999, "f")])
  layout: Layout = :columns([(1, left), (1, :sized_rows([weighted(1, "g"), weighted(9, "h")]))])
  page = page_of(layout)
  expect styles(Page { ..page, keyboard_order: page.keyboard_order.reversed() }).warnings
      is [:out_of_order(_), :too_wide(_), :stretched(width), :stretched(height), :squeezed(_)]
    and (width.axis, height.axis) == (:x, :y)
}
