// Finds where fixed parts make a layout a poor fit for the least screen that it's used on.

part proofs/sizing

import big { Integer }
import ./fit { Demands }
import ./grid { Grid, Placement }
import ./layout { Axis, Layout }
import ./measure { are_under_a_pixel_apart, have_crossed }
import ./page { FlatLayout }
import ./requests { requested }
import ./whole { larger_of }

// No screen is expected to be narrower or shorter than this, in pixels.
const least_screen_side = 320

// The layout that starts at `min_width` needs a larger container than its parts fit in, to keep an
// edge of `first_region` from passing an edge of `second_region`.
pub data Stretching {
  min_width: Int,
  axis: Axis,  // The sizes are widths for :x, and heights for :y.
  fitting_size: Integer,
  smallest_size: Integer,
  first_region: Text,
  second_region: Text,
}

// Fixed parts have taken from its width and left it under a pixel, or from its height, or both.
pub data SqueezedRegion { name: Text, is_too_narrow: Bool, is_too_short: Bool }

// The layout that starts at `min_width` squeezes these regions, in a container of this size.
pub data Squeezing {
  min_width: Int,
  container_width: Integer,
  container_height: Integer,
  regions: List<SqueezedRegion>,  // In the order that the layout names them.
}

// The specs write out the least screen and each axis's fields, to share no helper with the code.
pub spec fn is_stretched(axis: Axis, min_width: Int, grid: Grid, demands: Demands) -> Bool {
  match axis {
    :x => grid.smallest_width.value() > max(demands.x.fitting_size.value(), max(320, min_width))
    :y => grid.smallest_height.value() > max(demands.y.fitting_size.value(), 320)
  }
}

// It has the layout's sizes, and names the first two lines that cross just below the smallest.
pub spec fn describes_stretching(found: Stretching, grid: Grid, demands: Demands) -> Bool {
  axis = found.axis
  (tracks, below) = (grid.tracks_on(axis), found.smallest_size.value() - 1)
  found.fitting_size == (if axis is :x { demands.x.fitting_size } else { demands.y.fitting_size })
    and found.smallest_size == (if axis is :x { grid.smallest_width } else { grid.smallest_height })
    and any line in 0..tracks.proportions.size {
      have_crossed(line, line + 1, tracks, below)
        and (every earlier in 0..line { not have_crossed(earlier, earlier + 1, tracks, below) })
        and is_first_on(found.first_region, line, axis, grid.regions)
        and is_first_on(found.second_region, line + 1, axis, grid.regions)
    }
}

spec fn is_first_on(name: Text, line: Int, axis: Axis, regions: [Placement]) -> Bool {
  any at in 0..regions.size {
    regions[at].name == name
      and is_on(regions[at], line, axis)
      and every earlier in 0..at { not is_on(regions[earlier], line, axis) }
  }
}

spec fn is_on(region: Placement, line: Int, axis: Axis) -> Bool {
  span = if axis is :x { region.columns } else { region.rows }
  span.start == line or span.end == line
}

// The least screen, enlarged where needed to the layout's smallest size.
spec fn judged_size(axis: Axis, min_width: Int, grid: Grid) -> Int {
  match axis {
    :x => max(max(320, min_width), grid.smallest_width.value())
    :y => max(320, grid.smallest_height.value())
  }
}

spec fn is_squeezed(at: Int, axis: Axis, min_width: Int, grid: Grid, demands: Demands) -> Bool {
  region = grid.regions.get(at) else return false
  span = if axis is :x { region.columns } else { region.rows }
  taken_from = if axis is :x { demands.x.taken_from } else { demands.y.taken_from }
  at < taken_from.size
    and taken_from[at]
    and are_under_a_pixel_apart(
      span.start,
      span.end,
      grid.tracks_on(axis),
      judged_size(axis, min_width, grid),
    )
}

// Returns those that are squeezed, of the layout's first `count` regions.
spec fn squeezed_among(
  count: Int,
  min_width: Int,
  grid: Grid,
  demands: Demands,
) -> [SqueezedRegion] {
  if count <= 0 or count > grid.regions.size { return [] }

  before = squeezed_among(count - 1, min_width, grid, demands)
  last = SqueezedRegion {
    name: grid.regions[count - 1].name,
    is_too_narrow: is_squeezed(count - 1, :x, min_width, grid, demands),
    is_too_short: is_squeezed(count - 1, :y, min_width, grid, demands),
  }

  if last.is_too_narrow or last.is_too_short { before + [last] } else { before }
}

pub spec fn describes_squeezing(found: Squeezing, grid: Grid, demands: Demands) -> Bool {
  found.container_width.value() == judged_size(:x, found.min_width, grid)
    and found.container_height.value() == judged_size(:y, found.min_width, grid)
    and found.regions == squeezed_among(grid.regions.size, found.min_width, grid, demands)
}

pub spec fn has_squeezed_region(min_width: Int, grid: Grid, demands: Demands) -> Bool {
  squeezed_among(grid.regions.size, min_width, grid, demands).size > 0
}

pub spec fn can_be_judged(flat: FlatLayout) -> Bool {
  flat.grid.tracks_on(:x).fill_container()
    and flat.grid.tracks_on(:y).fill_container()
    and flat.grid.has_separate_regions()
    and flat.demands.x.taken_from.size == flat.grid.regions.size
    and flat.demands.y.taken_from.size == flat.grid.regions.size
}

// Returns the width or height of the least screen that a layout is used on.
pub fn least_screen_size(axis: Axis, flat: FlatLayout) -> Integer {
  Integer.from_int(
    if axis is :x { max(flat.min_width, least_screen_side) } else { least_screen_side }
  )
}

// Returns none if the layout needs no more than its least screen, or no more than it fits in.
pub fn stretching(axis: Axis, flat: FlatLayout) -> Stretching? {
  proved require can_be_judged(flat)
  claim (result is not none) == is_stretched(axis, flat.min_width, flat.grid, flat.demands)
  claim if result is some(found) {
    found.min_width == flat.min_width
      and found.axis == axis
      and describes_stretching(found, flat.grid, flat.demands)
  }

  fitting_size = flat.demands.along(axis).fitting_size
  smallest_size = flat.grid.smallest_along(axis)
  if smallest_size.compare(larger_of(least_screen_size(axis, flat), fitting_size)) <= 0 {
    return none
  }

  lines = measure.lines_of(flat.grid.along(axis), smallest_size.sub_int(1))
  line = lines.first_crossing() else panic("a size that fits is only too small if lines cross")
  Stretching {
    min_width: flat.min_width,
    axis,
    fitting_size,
    smallest_size,
    first_region: first_region_on(line, axis, flat.grid),
    second_region: first_region_on(line + 1, axis, flat.grid),
  }
}

// The container's own edges may have no region, but nothing passes those while the parts fit.
fn first_region_on(line: Int, axis: Axis, grid: Grid) -> Text {
  claim is_first_on(result, line, axis, grid.regions)

  for region in grid.regions {
    span = region.along(axis)
    if span.start == line or span.end == line { return region.name }
  }

  panic("each line between two tracks is the edge of some region")
}

// Returns none if no region is squeezed.
pub fn squeezing(flat: FlatLayout) -> Squeezing? {
  proved require can_be_judged(flat)
  claim (result is not none) == has_squeezed_region(flat.min_width, flat.grid, flat.demands)
  claim if result is some(found) {
    found.min_width == flat.min_width and describes_squeezing(found, flat.grid, flat.demands)
  }

  container_width = larger_of(least_screen_size(:x, flat), flat.grid.smallest_width)
  container_height = larger_of(least_screen_size(:y, flat), flat.grid.smallest_height)
  narrow = squeezed_along(:x, flat, container_width)
  short = squeezed_along(:y, flat, container_height)
  var regions = List<SqueezedRegion>()
  for at, region in flat.grid.regions {
    invariant regions == squeezed_among(at, flat.min_width, flat.grid, flat.demands)

    if narrow[at] or short[at] {
      regions.push(SqueezedRegion {
        name: region.name,
        is_too_narrow: narrow[at],
        is_too_short: short[at],
      })
    }
  }

  if regions.is_empty() { return none }
  Squeezing { min_width: flat.min_width, container_width, container_height, regions }
}

// Returns whether each region is squeezed along the axis, in a container of this size.
fn squeezed_along(axis: Axis, flat: FlatLayout, size: Integer) -> List<Bool> {
  proved require can_be_judged(flat)

  taken_from = flat.demands.along(axis).taken_from

  // Measuring can take very large numbers, which a layout with no fixed part shouldn't pay for.
  if not taken_from.has(true) { return taken_from }

  lines = measure.lines_of(flat.grid.along(axis), size)
  List.filled_by(taken_from.size, at => {
    taken_from[at] and lines.is_under_a_pixel(flat.grid.regions[at].along(axis))
  })
}
