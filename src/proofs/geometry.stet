// The lemmas that carry a part's guarantees over to the box that it's in.

part of geometry

// A portion of a portion of a side is a portion of that side.
proof fn portions_nest(
  inner: Interval,
  of_middle: Portion,
  middle: Interval,
  of_side: Portion,
  side: Interval,
) {
  require inner.is_portion(of_middle, middle), middle.is_portion(of_side, side)
  claim inner.is_portion(of_middle.inside(of_side), side)

  origin = side.start.value()
  from = middle.start.value()
  requests.portions_nest(
    of_side,
    from - origin,
    middle.end.value() - origin,
    side.length(),
    of_middle,
    inner.start.value() - from,
    inner.end.value() - from,
  )
}

proof fn divides_multiple_evenly(tree: Tree, axis: Axis, length: Int, multiple: Int) {
  require divides_evenly(tree, axis, length), divides(length, multiple), multiple > 0
  claim divides_evenly(tree, axis, multiple)

  if tree is :split(along, parts) {
    shares = share_count(parts, axis == along)
    whole.quotients_divide(shares, length, multiple)
    prove every part in parts { divides_evenly(part.1, axis, multiple / shares) } by {
      divides_multiple_evenly(part.1, axis, length / shares, multiple / shares)
    }
  }
}
