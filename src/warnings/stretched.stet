// Warns of a layout that needs more room than its parts fit in, to keep its lines in order.

import big { Integer }
import ../grid { Grid, Placement }
import ../layout { Axis, in_quotes }
import ../measure { have_crossed }
import ../page { FlatLayout }
import ../warnings { Warning }
import ../whole { larger_of }
import ./least_screen

// The layout that starts at `min_width` needs a larger container than its parts fit in, to keep an
// edge of `first_region` from passing an edge of `second_region`.
pub data Stretching {
  min_width: Int,
  axis: Axis,  // The sizes are widths for :x, and heights for :y.
  fitting_size: Integer,
  smallest_size: Integer,
  first_region: Text,
  second_region: Text,
}

pub spec fn is_right_in(warnings: [Warning], axis: Axis, flat: FlatLayout) -> Bool {
  (any warning in warnings {
    warning is :stretched(found) and found.min_width == flat.min_width and found.axis == axis
  }) == is_deserved(axis, flat)
    and every warning in warnings {
      if warning is :stretched(found) and found.min_width == flat.min_width {
        describes(found, flat)
      }
    }
}

spec fn is_deserved(axis: Axis, flat: FlatLayout) -> Bool {
  (grid, demands) = (flat.grid, flat.demands)
  match axis {
    :x => grid.smallest_width.value()
      > max(demands.x.fitting_size.value(), max(320, flat.min_width))
    :y => grid.smallest_height.value() > max(demands.y.fitting_size.value(), 320)
  }
}

// It has the layout's sizes, and names the first two lines that cross just below the smallest.
spec fn describes(found: Stretching, flat: FlatLayout) -> Bool {
  (axis, grid, demands) = (found.axis, flat.grid, flat.demands)
  (tracks, below) = (grid.tracks_on(axis), found.smallest_size.value() - 1)
  found.fitting_size == (if axis is :x { demands.x.fitting_size } else { demands.y.fitting_size })
    and found.smallest_size == (if axis is :x { grid.smallest_width } else { grid.smallest_height })
    and any line in 0..tracks.proportions.size {
      have_crossed(line, line + 1, tracks, below)
        and (every earlier in 0..line { not have_crossed(earlier, earlier + 1, tracks, below) })
        and is_first_on(found.first_region, line, axis, grid.regions)
        and is_first_on(found.second_region, line + 1, axis, grid.regions)
    }
}

spec fn is_first_on(name: Text, line: Int, axis: Axis, regions: [Placement]) -> Bool {
  any at in 0..regions.size {
    regions[at].name == name
      and is_on(regions[at], line, axis)
      and every earlier in 0..at { not is_on(regions[earlier], line, axis) }
  }
}

spec fn is_on(region: Placement, line: Int, axis: Axis) -> Bool {
  span = if axis is :x { region.columns } else { region.rows }
  span.start == line or span.end == line
}

pub fn find(axis: Axis, flat: FlatLayout) -> Stretching? {
  proved require flat.can_be_measured()
  claim (result is not none) == is_deserved(axis, flat)
  claim if result is some(found) {
    found.min_width == flat.min_width and found.axis == axis and describes(found, flat)
  }

  fitting_size = flat.demands.along(axis).fitting_size
  smallest_size = flat.grid.smallest_along(axis)
  if smallest_size.compare(larger_of(least_screen.size_along(axis, flat), fitting_size)) <= 0 {
    return none
  }

  lines = measure.lines_of(flat.grid.along(axis), smallest_size.sub_int(1))
  line = lines.first_crossing() else panic("a size that fits is only too small if lines cross")
  Stretching {
    min_width: flat.min_width,
    axis,
    fitting_size,
    smallest_size,
    first_region: first_region_on(line, axis, flat.grid),
    second_region: first_region_on(line + 1, axis, flat.grid),
  }
}

// The container's own edges may have no region, but nothing passes those while the parts fit.
fn first_region_on(line: Int, axis: Axis, grid: Grid) -> Text {
  claim is_first_on(result, line, axis, grid.regions)

  for region in grid.regions {
    span = region.along(axis)
    if span.start == line or span.end == line { return region.name }
  }

  panic("each line between two tracks is the edge of some region")
}

pub fn sentence(found: Stretching) -> LogLine {
  Stretching { min_width, axis, fitting_size, smallest_size, first_region, second_region } = found
  side: LogLine = if axis is :x { "width" } else { "height" }
  sizes: LogLine = "fits a {side} of {fitting_size}px, but needs {smallest_size}px"
  edges: LogLine = "the edges of {in_quotes(first_region)} and {in_quotes(second_region)}"
  "the layout from {min_width}px {sizes} to keep {edges} in order"
}
