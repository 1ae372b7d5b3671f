// Checks the warning about a layout that needs more than it fits in, to keep its lines in order.

import big { Integer }
import gridstyles { FixedSize, Layout, Stretching, styles }
import ../helpers/cases { fixed, weighted }
import ../helpers/pages { page_of, starting_at, warnings_of }

fn beside_a_tenth(height: FixedSize) -> Layout {
  left = Layout.sized_rows([fixed(height, "a"), weighted(1, "b")])
  :columns([(1, left), (3, :sized_rows([weighted(1, "c"), weighted(9, "d")]))])
}

test "a layout that's made taller than it fits in is warned about, and keeps its minimum" {
  page = page_of(beside_a_tenth(300), :by_nesting)
  expect styles(page).css.contains("min-height: 3000px;")
  expect warnings_of(page) == [
    `the layout from 0px fits a height of 300px, but needs 3000px to keep the edges of "a" and "c" in order`,
  ]
}

test "a layout isn't stretched if it needs no more than its least screen, or than it fits in" {
  expect warnings_of(page_of(beside_a_tenth(32), :by_nesting)) == []
  expect warnings_of(page_of(:sized_rows([fixed(2000, "a"), fixed(1000, "b")]), :by_nesting)) == []
  expect warnings_of(starting_at(4816, cases.with_gutters(), :by_nesting)) == []
}

test "a layout that's made too wide is told which regions to change, in the grid's order" {
  expect warnings_of(page_of(cases.with_gutters(), :by_nesting)) == [
    "the layout from 0px scrolls sideways, since it needs 4816px",
    `the layout from 0px fits a width of 16px, but needs 4816px to keep the edges of "d" and "a" in order`,
  ]
}

test "a breakpoint's layout is stretched if it needs more than the width where it starts" {
  cards = Layout.sized_columns(["a", "b", "c", "d"].map(name => weighted(1, name)))
  details = Layout.sized_columns([weighted(1, "table"), fixed(320, "feed")])
  layout =
    Layout.sized_columns([fixed(240, "menu"), (:weight(1), :rows([(1, cards), (3, details)]))])
  expect warnings_of(starting_at(1200, layout, :by_nesting)) == [
    "the layout from 1200px scrolls sideways, since it needs 1520px",
    `the layout from 1200px fits a width of 560px, but needs 1520px to keep the edges of "c" and "table" in order`,
  ]
}

test "of two pairs of lines that pass each other, the first is named" {
  top = Layout.sized_columns([fixed(200, "a"), weighted(1, "b"), fixed(200, "c")])
  bottom = Layout.sized_columns([weighted(1, "d"), weighted(2, "e"), weighted(1, "f")])
  expect warnings_of(page_of(:rows([(1, top), (1, bottom)]), :by_nesting)) == [
    "the layout from 0px scrolls sideways, since it needs 800px",
    `the layout from 0px fits a width of 400px, but needs 800px to keep the edges of "a" and "d" in order`,
  ]
}

test "a layout that needs one pixel more than it fits in is stretched" {
  left = Layout.sized_rows([fixed(400, "a"), weighted(1, "b")])
  right = Layout.sized_rows([weighted(1, "c"), fixed(1, "d")])
  expect warnings_of(page_of(:columns([(1, left), (1, right)]), :by_nesting)) == [
    `the layout from 0px fits a height of 400px, but needs 401px to keep the edges of "a" and "c" in order`,
  ]
}

test "a program can read a stretched layout's direction, sizes and names" {
  page = starting_at(5000, beside_a_tenth(300), :by_nesting)
  expect styles(page).warnings == [
    :stretched(Stretching {
      min_width: 5000,
      axis: :y,
      fitting_size: Integer.from_int(300),
      smallest_size: Integer.from_int(3000),
      first_region: "a",
      second_region: "c",
    }),
  ]
}
