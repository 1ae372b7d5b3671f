// The lemmas that carry a part's guarantees over to the box that it's in.

part of geometry

// A portion of a portion of a side is a portion of that side.
proof fn portions_nest(
  inner: Interval,
  of_middle: Portion,
  middle: Interval,
  of_side: Portion,
  side: Interval,
  pixel: Int,
) {
  require inner.is_portion(of_middle, middle, pixel), middle.is_portion(of_side, side, pixel)
  claim inner.is_portion(of_middle.inside(of_side), side, pixel)

  requests.portions_nest(
    of_side,
    middle.start.share.value() - side.start.share.value(),
    middle.end.share.value() - side.start.share.value(),
    side.share(),
    of_middle,
    inner.start.share.value() - middle.start.share.value(),
    inner.end.share.value() - middle.start.share.value(),
    0,
  )
  requests.portions_nest(
    of_side,
    middle.start.pixels.value() - side.start.pixels.value(),
    middle.end.pixels.value() - side.start.pixels.value(),
    side.pixels(),
    of_middle,
    inner.start.pixels.value() - middle.start.pixels.value(),
    inner.end.pixels.value() - middle.start.pixels.value(),
    pixel,
  )
}

proof fn divides_multiple_evenly(tree: Tree, axis: Axis, number: Int, multiple: Int) {
  require divides_evenly(tree, axis, number), divides(number, multiple), multiple > 0
  claim divides_evenly(tree, axis, multiple)

  if tree is :split(along, parts) {
    shares = if along == axis { share_count(parts) } else { 1 }
    whole.quotients_divide(shares, number, multiple)
    prove every part in parts { divides_evenly(part.1, axis, multiple / shares) } by {
      divides_multiple_evenly(part.1, axis, number / shares, multiple / shares)
    }
  }
}
