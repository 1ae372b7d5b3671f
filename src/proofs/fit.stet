// Why a walk from the top finds just the regions that something was taken from.

part of fit

proof fn fixed_parts_have_pixels(parts: [(Extent, Tree)]) {
  claim pixels_of(parts) >= 0
  claim (pixels_of(parts) > 0) == any part in parts { part.0 is :pixels(_) }

  if parts.size > 0 { fixed_parts_have_pixels(parts[..parts.size - 1]) }
}

// A portion loses some of what's taken from the one around it, just if it has a share of that.
proof fn taking_nests(inner: Portion, outer: Portion) {
  require inner.is_well_formed(), outer.is_well_formed()
  claim (inner.inside(outer).share() > 0) == (inner.share() > 0 and outer.share() > 0)
  claim (inner.inside(outer).taken > 0)
    == (inner.taken > 0 or (outer.taken > 0 and inner.share() > 0))
}
