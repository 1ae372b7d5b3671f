// Finds where fixed parts make a layout a poor fit for the least screen that it's used on.

import big { Integer }
import ./grid { Grid }
import ./layout { Axis }
import ./measure { is_measurable, lines_along, smallest_along, span_along }
import ./page { Screen }
import ./whole { larger_of }

// No screen is expected to be narrower or shorter than this, in pixels.
const smallest_screen = 320

// The layout that starts at `min_width` needs a larger container than its parts fit in, to keep an
// edge of `first_region` from passing an edge of `second_region`.
pub data Stretching {
  min_width: Int,
  axis: Axis,  // The sizes are widths for :x, and heights for :y.
  fitting_size: Integer,
  smallest_size: Integer,
  first_region: Text,
  second_region: Text,
}

// Fixed parts have taken from its width and left it under a pixel, or from its height, or both.
pub data SqueezedRegion { name: Text, is_too_narrow: Bool, is_too_short: Bool }

// The layout that starts at `min_width` squeezes these regions, in a container of this size.
pub data Squeezing {
  min_width: Int,
  container_width: Integer,
  container_height: Integer,
  regions: List<SqueezedRegion>,  // In the order that the layout names them.
}

pub spec fn can_be_judged(screen: Screen) -> Bool {
  is_measurable(screen.grid)
    and screen.grid.has_separate_regions()
    and screen.demands.x.takes_from.size == screen.grid.regions.size
    and screen.demands.y.takes_from.size == screen.grid.regions.size
}

// Returns the width or height of the least screen that a layout is used on.
pub fn least_screen(axis: Axis, screen: Screen) -> Integer {
  Integer.from_int(
    if axis is :x { max(screen.min_width, smallest_screen) } else { smallest_screen }
  )
}

// Returns none if the layout needs no more than its least screen, or no more than it fits in.
pub fn stretching(axis: Axis, screen: Screen) -> Stretching? {
  proved require can_be_judged(screen)

  fitting_size = screen.demands.along(axis).fitting_size
  smallest_size = smallest_along(axis, screen.grid)
  if smallest_size.compare(larger_of(least_screen(axis, screen), fitting_size)) <= 0 { return none }

  lines = lines_along(axis, screen.grid, smallest_size.sub_int(1))
  line = lines.first_crossing() else panic("a size that fits is only too small if lines cross")
  Stretching {
    min_width: screen.min_width,
    axis,
    fitting_size,
    smallest_size,
    first_region: first_region_on(line, axis, screen.grid),
    second_region: first_region_on(line + 1, axis, screen.grid),
  }
}

// The container's own edges may have no region, but nothing passes those while the parts fit.
fn first_region_on(line: Int, axis: Axis, grid: Grid) -> Text {
  for region in grid.regions {
    span = span_along(axis, region)
    if span.start == line or span.end == line { return region.name }
  }

  panic("each line between two tracks is the edge of some region")
}

// Returns none if no region is squeezed.
pub fn squeezing(screen: Screen) -> Squeezing? {
  proved require can_be_judged(screen)

  container_width = larger_of(least_screen(:x, screen), screen.grid.smallest_width)
  container_height = larger_of(least_screen(:y, screen), screen.grid.smallest_height)
  narrow = squeezed_along(:x, screen, container_width)
  short = squeezed_along(:y, screen, container_height)
  var regions = List<SqueezedRegion>()
  for at, region in screen.grid.regions {
    if narrow[at] or short[at] {
      regions.push(SqueezedRegion {
        name: region.name,
        is_too_narrow: narrow[at],
        is_too_short: short[at],
      })
    }
  }

  if regions.is_empty() { return none }
  Squeezing { min_width: screen.min_width, container_width, container_height, regions }
}

// Returns whether each region is squeezed along the axis, in a container of this size.
fn squeezed_along(axis: Axis, screen: Screen, size: Integer) -> List<Bool> {
  proved require can_be_judged(screen)

  takes_from = screen.demands.along(axis).takes_from

  // Measuring can take very large numbers, which a layout with no fixed part shouldn't pay for.
  if not takes_from.has(true) { return takes_from }

  lines = lines_along(axis, screen.grid, size)
  List.filled_by(takes_from.size, at => {
    takes_from[at] and lines.is_under_a_pixel(span_along(axis, screen.grid.regions[at]))
  })
}
