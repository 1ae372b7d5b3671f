// Checks the grids of layouts that have fixed parts.

import gridstyles { Breakpoint, Layout, Page, flatten, styles }
import ./helpers/cases { fixed, inside_fixed, weighted }
import ./helpers/drawn
import ./helpers/fractions { Fraction, whole }
import ./helpers/generated { Cuts, Fixing }
import ./helpers/model { Seen, Share }

fn columns_at(width: Int, layout: Layout) -> List<Fraction> {
  grid = flatten(layout)
  drawn.track_sizes(grid.columns, grid.column_offsets, whole(width))
}

fn rows_at(height: Int, layout: Layout) -> List<Fraction> {
  grid = flatten(layout)
  drawn.track_sizes(grid.rows, grid.row_offsets, whole(height))
}

fn pixels(sizes: [Int]) -> List<Fraction> { sizes.map(size => whole(size)) }

test "fixed parts take their pixels first, and weighted parts share what's left" {
  expect drawn.regions(flatten(cases.dashboard()), model.sized(1040, 664))[2] == Seen {
    name: "main",
    x: Share { offset: whole(240), size: whole(600) },
    y: Share { offset: whole(64), size: whole(600) },
  }

  expect flatten(cases.dashboard(30, 10)) == flatten(cases.dashboard())
}

expect columns_at(1240, cases.toolbar()) == pixels([120, 120, 500, 452, 48])
expect columns_at(1200, cases.growing_logo()) == pixels([240, 60, 900])
expect columns_at(600, cases.fixed_inside_weighted()) == pixels([200, 101, 299])
expect columns_at(600, cases.thirds_of(100))[..3] == List.filled(3, whole(100).over(whole(3)))
expect rows_at(800, cases.only_fixed()) == pixels([64, 300, 436])
expect rows_at(800, cases.two_stacks()) == pixels([100, 300, 400])
expect rows_at(800, inside_fixed([fixed(40, "a"), fixed(24, "b")])) == pixels([40, 24, 736])

test "a fixed part inside a weighted one is an offset, which the track after it gives back" {
  grid = flatten(cases.fixed_inside_weighted())
  expect "{grid.columns}" == "[1, 0, 2]"
  expect "{grid.column_offsets.numerators}" == "[0, 101, -101]"
  expect grid.column_offsets.denominator.to_int() == 1
}

test "edges that agree at every size share a line, however they're written" {
  top = Layout.sized_columns([fixed(50, "a"), weighted(1, "b")])
  halves: Layout = :columns([(1, :region("c")), (1, :region("d"))])
  bottom = Layout.sized_columns([(:pixels(100), halves), weighted(1, "e")])
  expect columns_at(400, :rows([(1, top), (1, bottom)])) == pixels([50, 50, 300])
}

test "a box that doesn't grow is refused if it has no room for its parts" {
  expect flatten(inside_fixed([fixed(40, "a"), fixed(25, "b")])) fails :no_room
  expect flatten(inside_fixed([fixed(64, "a"), weighted(1, "b")])) fails :no_room
  expect flatten(inside_fixed([(:pixels(65), :empty)])) fails :no_room
  expect flatten(inside_fixed([fixed(63, "a"), weighted(1, "b")])) succeeds
}

test "a weighted part of a fixed one doesn't grow either" {
  size = each(21, 22)
  third = (gridstyles.Extent.weight(1), Layout.sized_rows([fixed(size, "a")]))
  layout = inside_fixed([third, weighted(2, "b")])
  if size == 21 { expect flatten(layout) succeeds } else { expect flatten(layout) fails :no_room }
}

test "a fixed row still grows in width" {
  expect flatten(inside_fixed([(:weight(1), :sized_columns([fixed(5_000, "a")]))])) succeeds
}

test "the error says which layout has no room" {
  layout = inside_fixed([fixed(40, "a"), fixed(25, "b")])
  breakpoints = [Breakpoint { min_width: 720, layout }]
  page = Page { name: "p", keyboard_order: ["a", "b", "c"], base: :empty, breakpoints }
  expect styles(page) fails problem
    and "{problem}"
      == "in the layout from 720px, "
        + "a box that doesn't grow with the container has no room for all of its parts"
}

test "a layout is refused if it's crowded, and otherwise is exact at any size" (
  cuts: Cuts,
  fixings: List<Fixing>,
  width: u32,
  height: u32,
) {
  layout = generated.fixed_layout_from(cuts, fixings, generated.numbered(50))
  if model.is_crowded(layout) {
    expect flatten(layout) fails :no_room
    return
  }

  container = model.sized(width, height)
  expect drawn.regions(flatten(layout), container) == model.requested_in(container, layout)
}

fn smallest(layout: Layout) -> Text {
  grid = flatten(layout)
  "{grid.smallest_width} by {grid.smallest_height}"
}

expect smallest(cases.dashboard()) == "240 by 64"
expect smallest(cases.toolbar()) == "336 by 64"
expect smallest(cases.growing_logo()) == "960 by 0"
expect smallest(cases.fixed_inside_weighted()) == "152 by 0"
expect smallest(cases.only_fixed()) == "0 by 364"
expect smallest(cases.two_stacks()) == "0 by 200"

test "a fixed blank has to fit, though it makes no line" {
  expect smallest(:columns([(1, :sized_columns([(:pixels(30), :empty)])), (2, :region("a"))]))
    == "90 by 0"
}

test "the smallest size may be more than an Int holds" {
  most = Int.max_value()
  expect smallest(:sized_rows([fixed(most, "a"), fixed(most, "b")])) == "0 by 18446744073709551614"
}

test "the smallest size is the least from which all parts fit and no lines cross" (
  cuts: Cuts,
  fixings: List<Fixing>,
  extra: u32,
) {
  layout = generated.fixed_layout_from(cuts, fixings, generated.numbered(50))
  if model.is_crowded(layout) { return }

  grid = flatten(layout)
  is_vertical = each(false, true)
  least = fractions.of(if is_vertical { grid.smallest_height } else { grid.smallest_width })
  expect model.is_large_enough(least, is_vertical, layout)
  expect model.is_large_enough(least.plus(whole(extra)), is_vertical, layout)
  expect least == whole(0) or not model.is_large_enough(least.minus(whole(1)), is_vertical, layout)
}

test "with no fixed part, there are no offsets and no smallest size" (cuts: Cuts) {
  layout = generated.layout_from(cuts, generated.numbered(50))
  grid = flatten(layout)
  expect (grid.column_offsets.numerators + grid.row_offsets.numerators).all(n => n.is_zero())
  expect smallest(layout) == "0 by 0"
}
