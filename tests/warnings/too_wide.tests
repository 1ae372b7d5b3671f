// Checks the warning about a layout that scrolls sideways on its least screen.

import ../helpers/cases { fixed }
import ../helpers/pages { page_of, starting_at, warnings_of }

expect warnings_of(page_of(cases.dashboard())) == []

expect warnings_of(page_of(cases.toolbar())) == [
  "the layout from 0px scrolls sideways, since it needs 336px",
  `the layout from 0px fits a width of 240px, but needs 336px to keep the edges of "left" and "search" in order`,
]

expect warnings_of(starting_at(720, cases.toolbar())) == []

expect warnings_of(starting_at(959, cases.growing_logo())) == [
  "the layout from 959px scrolls sideways, since it needs 960px",
  `the layout from 959px fits a width of 240px, but needs 960px to keep the edges of "menu" and "logo" in order`,
]

expect warnings_of(starting_at(960, cases.growing_logo())) == []

test "a layout that fits in 320 pixels isn't too wide, however tall it is" {
  start = each(1, 319, 320)
  expect warnings_of(starting_at(start, :sized_columns([fixed(320, "a")]))) == []
  expect warnings_of(starting_at(start, :sized_columns([fixed(321, "a")]))).size == 1
  expect warnings_of(starting_at(start, :sized_rows([fixed(5_000, "a")]))) == []
}

test "a smallest width is given in full, however large it is" {
  most = Int.max_value()
  expect warnings_of(page_of(:sized_columns([fixed(most, "a"), fixed(most, "b")])))
    == ["the layout from 0px scrolls sideways, since it needs 18446744073709551614px"]
}
