// Checks a layout's smallest width and height.

import gridstyles { Layout, flatten }
import ./helpers/cases { fixed }
import ./helpers/fractions { whole }
import ./helpers/generated { Cuts, Fixing }
import ./helpers/model

fn smallest(layout: Layout) -> Text {
  grid = flatten(layout)
  "{grid.smallest_width} by {grid.smallest_height}"
}

expect smallest(cases.dashboard()) == "240 by 64"
expect smallest(cases.toolbar()) == "336 by 64"
expect smallest(cases.growing_logo()) == "960 by 0"
expect smallest(cases.fixed_inside_weighted()) == "152 by 0"
expect smallest(cases.only_fixed()) == "0 by 364"
expect smallest(cases.two_stacks()) == "0 by 200"

test "a fixed blank has to fit, though it makes no line" {
  expect smallest(:columns([(1, :sized_columns([(:pixels(30), :empty)])), (2, :region("a"))]))
    == "90 by 0"
}

test "the smallest size may be more than an Int holds" {
  most = Int.max_value()
  expect smallest(:sized_rows([fixed(most, "a"), fixed(most, "b")])) == "0 by 18446744073709551614"
}

test "the smallest size is the least from which all parts fit and no lines cross" (
  cuts: Cuts,
  fixings: List<Fixing>,
  extra: u32,
) {
  layout = generated.fixed_layout_from(cuts, fixings, generated.numbered(50))
  if model.is_crowded(layout) { return }

  grid = flatten(layout)
  is_vertical = each(false, true)
  least = fractions.of(if is_vertical { grid.smallest_height } else { grid.smallest_width })
  expect model.is_large_enough(least, is_vertical, layout)
  expect model.is_large_enough(least.plus(whole(extra)), is_vertical, layout)
  expect least == whole(0) or not model.is_large_enough(least.minus(whole(1)), is_vertical, layout)
}

test "with no fixed part, there are no offsets and no smallest size" (cuts: Cuts) {
  layout = generated.layout_from(cuts, generated.numbered(50))
  grid = flatten(layout)
  expect (grid.column_offsets.numerators + grid.row_offsets.numerators).all(n => n.is_zero())
  expect smallest(layout) == "0 by 0"
}
