// The lemmas about what a layout asks for, which the other modules' proofs build on.

part of requests

// If the piece from `from` to `to` is the portion `outer` of a side, and a piece within that is
// its portion `inner`, then the second is the portion `inner.inside(outer)` of the side.
pub proof fn nested_portion_is_met(
  outer: Portion,
  from: Int,
  to: Int,
  length: Int,
  inner: Portion,
  start: Int,
  end: Int,
  pixel: Int,
) {
  require outer.is_met_by(from, to, length, pixel), inner.is_met_by(start, end, to - from, pixel)
  claim inner.inside(outer).is_met_by(from + start, from + end, length, pixel)

  // Bring each equation to the common denominator, outer.whole * inner.whole.
  spec outer_length = outer.end.along(length, pixel) - outer.start.along(length, pixel)
  multiply_both_sides(inner.whole, from * outer.whole, outer.start.along(length, pixel))
  multiply_both_sides(outer.whole, start * inner.whole, inner.start.along(to - from, pixel))
  multiply_both_sides(outer.whole, end * inner.whole, inner.end.along(to - from, pixel))
  multiply_both_sides(inner.start.share, (to - from) * outer.whole, outer_length)
  multiply_both_sides(inner.end.share, (to - from) * outer.whole, outer_length)
}

proof fn stays_well_formed(inner: Portion, outer: Portion) {
  require inner.is_well_formed(), outer.is_well_formed()
  claim inner.inside(outer).is_well_formed()

  // The nested portion's share and its own pixels are made of terms that aren't negative.
  nested = inner.inside(outer)
  prove nested.share() == inner.share() * outer.share()
  prove nested.pixels() + nested.taken
    == (outer.pixels() + outer.taken) * inner.share() + outer.whole * (inner.pixels() + inner.taken)
}

pub proof fn first_parts_come_first(fewer: Int, more: Int, parts: [(Extent, Tree)], axis: Axis) {
  require 0 <= fewer <= more <= parts.size
  claim requested_by_first(fewer, parts, axis).is_prefix_of(requested_by_first(more, parts, axis))
  decreases more

  if fewer < more { first_parts_come_first(fewer, more - 1, parts, axis) }
}
