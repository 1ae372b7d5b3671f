// Checks the warning about a grid with more lines than a browser has to handle.

import big { Integer }
import gridstyles { Overflow, Page, Warning, styles }
import ../helpers/cases { fixed, in_a_line }
import ../helpers/generated
import ../helpers/pages { page_of, warnings_of }

test "a grid with more lines than a browser has to handle is warned about" {
  count = each(9_999, 10_000)
  keyboard_order = generated.numbered(count)
  base = in_a_line(each(:y, :x), keyboard_order)
  warning = "the layout from 0px has more than the 10000 grid lines that every browser can place"
  expect warnings_of(Page { name: "p", keyboard_order, base }).join("")
    == if count == 9_999 { "" } else { warning }
}

test "the blank after a row of fixed parts is a track too, and may be one too many" {
  count = each(9_998, 9_999)
  page = page_of(:sized_columns(generated.numbered(count).map(name => fixed(1, name))))
  too_wide = Warning.too_wide(Overflow { min_width: 0, smallest_width: Integer.from_int(count) })
  expected: List<Warning> = if count == 9_999 {
    [:too_many_tracks(0), too_wide]
  } else {
    [too_wide]
  }

  expect styles(page).warnings == expected
}
