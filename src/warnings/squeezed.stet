// Warns of the regions that fixed parts leave under a pixel wide or high.

part proofs/squeezed

import big { Integer }
import ../layout { Axis, Layout }
import ../measure { are_under_a_pixel_apart }
import ../page { FlatLayout }
import ../requests { requested }
import ../warnings { Warning }
import ../whole { larger_of }
import ./least_screen

// Fixed parts have taken from its width and left it under a pixel, or from its height, or both.
pub data SqueezedRegion { name: Text, is_too_narrow: Bool, is_too_short: Bool }

// The layout that starts at `min_width` squeezes these regions, in a container of this size.
pub data Squeezing {
  min_width: Int,
  container_width: Integer,
  container_height: Integer,
  regions: List<SqueezedRegion>,  // In the order that the layout names them.
}

pub spec fn is_right_in(warnings: [Warning], flat: FlatLayout) -> Bool {
  (any warning in warnings {
    warning is :squeezed(found) and found.min_width == flat.min_width
  }) == is_deserved(flat)
    and every warning in warnings {
      if warning is :squeezed(found) and found.min_width == flat.min_width {
        describes(found, flat)
      }
    }
}

spec fn is_deserved(flat: FlatLayout) -> Bool {
  squeezed_among(flat.grid.regions.size, flat).size > 0
}

spec fn describes(found: Squeezing, flat: FlatLayout) -> Bool {
  found.container_width.value() == judged_size(:x, flat)
    and found.container_height.value() == judged_size(:y, flat)
    and found.regions == squeezed_among(flat.grid.regions.size, flat)
}

// Returns those that are squeezed, of the layout's first `count` regions.
spec fn squeezed_among(count: Int, flat: FlatLayout) -> [SqueezedRegion] {
  if count <= 0 or count > flat.grid.regions.size { return [] }

  before = squeezed_among(count - 1, flat)
  last = SqueezedRegion {
    name: flat.grid.regions[count - 1].name,
    is_too_narrow: is_squeezed(count - 1, :x, flat),
    is_too_short: is_squeezed(count - 1, :y, flat),
  }

  if last.is_too_narrow or last.is_too_short { before + [last] } else { before }
}

spec fn is_squeezed(at: Int, axis: Axis, flat: FlatLayout) -> Bool {
  region = flat.grid.regions.get(at) else return false
  span = if axis is :x { region.columns } else { region.rows }
  taken_from = if axis is :x { flat.demands.x.taken_from } else { flat.demands.y.taken_from }
  tracks = flat.grid.tracks_on(axis)
  at < taken_from.size
    and taken_from[at]
    and are_under_a_pixel_apart(span.start, span.end, tracks, judged_size(axis, flat))
}

// The least screen, enlarged where needed to the layout's smallest size.
spec fn judged_size(axis: Axis, flat: FlatLayout) -> Int {
  match axis {
    :x => max(max(320, flat.min_width), flat.grid.smallest_width.value())
    :y => max(320, flat.grid.smallest_height.value())
  }
}

// This is the harm that the rule above is there to prevent. If a region would have no width or no
// height in the container that its layout is judged in, it's warned about, whatever the cause.
// README.md promises that, so this is a result in its own right, and no other proof calls it.
pub proof fn no_region_vanishes_silently(at: Int, axis: Axis, layout: Layout, flat: FlatLayout) {
  require flat.is_of(flat.min_width, layout), 0 <= at < requested(layout).size

  spec portion = requested(layout)[at].along(axis)
  spec size = judged_size(axis, flat)
  claim if portion.share() * size + portion.pixels() <= 0 {
    any region in squeezed_among(flat.grid.regions.size, flat) {
      region.name == requested(layout)[at].name
    }
  }

  span = if axis is :x { flat.grid.regions[at].columns } else { flat.grid.regions[at].rows }
  measure.measures_portion(span, portion, flat.grid.tracks_on(axis), size)
  if portion.share() * size + portion.pixels() <= 0 {
    prove portion.taken > 0
    prove is_squeezed(at, axis, flat)
    squeezed_is_listed(flat.grid.regions.size, at, axis, flat)
  }
}

pub fn find(flat: FlatLayout) -> Squeezing? {
  proved require flat.can_be_measured()
  claim (result is not none) == is_deserved(flat)
  claim if result is some(found) { found.min_width == flat.min_width and describes(found, flat) }

  container_width = larger_of(least_screen.size_along(:x, flat), flat.grid.smallest_width)
  container_height = larger_of(least_screen.size_along(:y, flat), flat.grid.smallest_height)
  narrow = squeezed_along(:x, flat, container_width)
  short = squeezed_along(:y, flat, container_height)
  var regions = List<SqueezedRegion>()
  for at, region in flat.grid.regions {
    invariant regions == squeezed_among(at, flat)

    if narrow[at] or short[at] {
      regions.push(SqueezedRegion {
        name: region.name,
        is_too_narrow: narrow[at],
        is_too_short: short[at],
      })
    }
  }

  if regions.is_empty() { return none }
  Squeezing { min_width: flat.min_width, container_width, container_height, regions }
}

// Returns whether each region is squeezed along the axis, in a container of this size.
fn squeezed_along(axis: Axis, flat: FlatLayout, size: Integer) -> List<Bool> {
  proved require flat.can_be_measured()

  taken_from = flat.demands.along(axis).taken_from

  // Measuring can take very large numbers, which a layout with no fixed part shouldn't pay for.
  if not taken_from.has(true) { return taken_from }

  lines = measure.lines_of(flat.grid.along(axis), size)
  List.filled_by(taken_from.size, at => {
    taken_from[at] and lines.is_under_a_pixel(flat.grid.regions[at].along(axis))
  })
}

pub fn sentence(found: Squeezing) -> LogLine {
  Squeezing { min_width, container_width, container_height, regions } = found
  names = regions.map(region => region.name)
  container: LogLine = "a container of {container_width}px by {container_height}px"
  "the layout from {min_width}px leaves {names} under a pixel in {container}"
}
