// Finds where fixed parts make a layout a poor fit for the least screen that it's used on.

import big { Integer }
import ./layout { Axis }
import ./measure { lines_along, span_along }
import ./page { Screen }
import ./whole { larger_of }

// No screen is expected to be narrower or shorter than this, in pixels.
const smallest_screen = 320

// Fixed parts have taken from its width and left it under a pixel, or from its height, or both.
pub data SqueezedRegion { name: Text, is_too_narrow: Bool, is_too_short: Bool }

// The layout that starts at `min_width` squeezes these regions, in a container of this size.
pub data Squeezing {
  min_width: Int,
  container_width: Integer,
  container_height: Integer,
  regions: List<SqueezedRegion>,  // In the order that the layout names them.
}

// Returns the width or height of the least screen that a layout is used on.
pub fn least_screen(axis: Axis, screen: Screen) -> Integer {
  Integer.from_int(
    if axis is :x { max(screen.min_width, smallest_screen) } else { smallest_screen }
  )
}

// Returns none if no region is squeezed.
pub fn squeezing(screen: Screen) -> Squeezing? {
  container_width = larger_of(least_screen(:x, screen), screen.grid.smallest_width)
  container_height = larger_of(least_screen(:y, screen), screen.grid.smallest_height)
  narrow = squeezed_along(:x, screen, container_width)
  short = squeezed_along(:y, screen, container_height)
  var regions = List<SqueezedRegion>()
  for at, region in screen.grid.regions {
    if narrow[at] or short[at] {
      regions.push(SqueezedRegion {
        name: region.name,
        is_too_narrow: narrow[at],
        is_too_short: short[at],
      })
    }
  }

  if regions.is_empty() { return none }
  Squeezing { min_width: screen.min_width, container_width, container_height, regions }
}

// Returns whether each region is squeezed along the axis, in a container of this size.
fn squeezed_along(axis: Axis, screen: Screen, size: Integer) -> List<Bool> {
  takes_from = screen.demands.along(axis).takes_from

  // Measuring can take very large numbers, which a layout with no fixed part shouldn't pay for.
  if not takes_from.has(true) { return takes_from }

  lines = lines_along(axis, screen.grid, size)
  List.filled_by(takes_from.size, at => {
    takes_from[at] and lines.is_under_a_pixel(span_along(axis, screen.grid.regions[at]))
  })
}
