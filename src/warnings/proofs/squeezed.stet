// Why the warning names each region that's squeezed.

part of squeezed

proof fn squeezed_is_listed(count: Int, at: Int, axis: Axis, flat: FlatLayout) {
  require 0 <= at < count <= flat.grid.regions.size, is_squeezed(at, axis, flat)
  claim any region in squeezed_among(count, flat) { region.name == flat.grid.regions[at].name }

  if at < count - 1 { squeezed_is_listed(count - 1, at, axis, flat) }
}
