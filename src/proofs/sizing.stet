// The harm that the warning about squeezed regions is there to prevent.

part of sizing

// If a region would have no width or no height on its layout's least screen, it's among those that
// are warned about, whatever the cause.
pub proof fn no_region_vanishes_silently(at: Int, axis: Axis, layout: Layout, flat: FlatLayout) {
  require flat.is_of(flat.min_width, layout), 0 <= at < requested(layout).size

  spec (min_width, grid, demands) = (flat.min_width, flat.grid, flat.demands)
  spec portion = requested(layout)[at].along(axis)
  spec size = judged_size(axis, min_width, grid)
  claim if portion.share() * size + portion.pixels() <= 0 {
    any region in squeezed_among(grid.regions.size, min_width, grid, demands) {
      region.name == requested(layout)[at].name
    }
  }

  span = if axis is :x { grid.regions[at].columns } else { grid.regions[at].rows }
  measure.measures_portion(span, portion, grid.tracks_on(axis), size)
  if portion.share() * size + portion.pixels() <= 0 {
    prove portion.taken > 0
    prove is_squeezed(at, axis, min_width, grid, demands)
    squeezed_is_listed(grid.regions.size, at, axis, min_width, grid, demands)
  }
}

proof fn squeezed_is_listed(
  count: Int,
  at: Int,
  axis: Axis,
  min_width: Int,
  grid: Grid,
  demands: Demands,
) {
  require 0 <= at < count <= grid.regions.size, is_squeezed(at, axis, min_width, grid, demands)
  claim any region in squeezed_among(count, min_width, grid, demands) {
    region.name == grid.regions[at].name
  }

  if at < count - 1 {
    squeezed_is_listed(count - 1, at, axis, min_width, grid, demands)
  }
}
