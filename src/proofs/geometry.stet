// The lemmas that carry a part's guarantees over to the box that it's in.

part of geometry

// A portion of a portion of a side is a portion of that side.
proof fn portions_nest(
  inner: Interval,
  of_middle: Portion,
  middle: Interval,
  of_side: Portion,
  side: Interval,
  pixel: Int,
) {
  require inner.is_portion(of_middle, middle, pixel), middle.is_portion(of_side, side, pixel)
  claim inner.is_portion(of_middle.inside(of_side), side, pixel)

  // It holds for each term of a Length by itself: first the shares, and then the pixels.
  requests.nested_portion_is_met(
    of_side,
    middle.start.share.value() - side.start.share.value(),
    middle.end.share.value() - side.start.share.value(),
    side.share(),
    of_middle,
    inner.start.share.value() - middle.start.share.value(),
    inner.end.share.value() - middle.start.share.value(),
    0,
  )
  requests.nested_portion_is_met(
    of_side,
    middle.start.pixels.value() - side.start.pixels.value(),
    middle.end.pixels.value() - side.start.pixels.value(),
    side.pixels(),
    of_middle,
    inner.start.pixels.value() - middle.start.pixels.value(),
    inner.end.pixels.value() - middle.start.pixels.value(),
    pixel,
  )
}

proof fn divides_multiple_evenly(tree: Tree, axis: Axis, number: Int, multiple: Int) {
  require divides_evenly(tree, axis, number), divides(number, multiple), multiple > 0
  claim divides_evenly(tree, axis, multiple)

  if tree is :split(along, parts) {
    shares = if along == axis { share_count(parts) } else { 1 }
    whole.quotients_divide(shares, number, multiple)
    prove every part in parts { divides_evenly(part.1, axis, multiple / shares) } by {
      divides_multiple_evenly(part.1, axis, number / shares, multiple / shares)
    }
  }
}

proof fn divides_sum_evenly(tree: Tree, axis: Axis, a: Int, times_a: Int, b: Int, times_b: Int) {
  require divides_evenly(tree, axis, a), divides_evenly(tree, axis, b)
  claim divides_evenly(tree, axis, a * times_a + b * times_b)

  if tree is :split(along, parts) {
    shares = if along == axis { share_count(parts) } else { 1 }
    whole.divides_combination(shares, a, times_a, b, times_b)
    prove every part in parts {
      divides_evenly(part.1, axis, (a * times_a + b * times_b) / shares)
    } by {
      divides_sum_evenly(part.1, axis, a / shares, times_a, b / shares, times_b)
    }
  }
}

// Whether there's room doesn't depend on the units that it's measured in.
proof fn room_scales(tree: Tree, axis: Axis, grows: Bool, length: Int, pixel: Int, factor: Int) {
  require factor > 0
  claim has_room(tree, axis, grows, length * factor, pixel * factor)
    == has_room(tree, axis, grows, length, pixel)

  if tree is :split(along, parts) {
    left = length - pixels_of(parts) * pixel
    weights = weight_of(parts)
    prove every part in parts {
      has_room(part.1, axis, grows, length * factor, pixel * factor)
        == has_room(part.1, axis, grows, length, pixel)
    } by {
      room_scales(part.1, axis, grows, length, pixel, factor)
    }

    prove every part in parts {
      if part.0 is :weight(weight) {
        has_room(part.1, axis, grows, left * factor * weight, pixel * factor * weights)
          == has_room(part.1, axis, grows, left * weight, pixel * weights)
      }
    } by {
      if part.0 is :weight(weight) {
        room_scales(part.1, axis, grows, left * weight, pixel * weights, factor)
      }
    }
  }
}

proof fn whole_side_suits(tree: Tree, axis: Axis, pixel: Int) {
  require pixel > 0, has_room(tree, axis, true, 0, 1), divides_evenly(tree, axis, pixel)
  claim has_room(tree, axis, true, 0, pixel) and divides_evenly(tree, axis, 0)

  room_scales(tree, axis, true, 0, 1, pixel)
  divides_sum_evenly(tree, axis, pixel, 0, pixel, 0)
}

// All of the split's shares together are what its fixed parts leave of the side.
spec fn is_one_share(unit: Length, parts: [(Extent, Tree)], side: Interval, pixel: Int) -> Bool {
  unit.share.value() * share_count(parts) == side.share()
    and unit.pixels.value() * share_count(parts) == side.pixels() - pixels_of(parts) * pixel
}

// The line is just after these first parts.
spec fn follows(
  line: Length,
  first: [(Extent, Tree)],
  side: Interval,
  unit: Length,
  pixel: Int,
) -> Bool {
  line.share.value() == side.start.share.value() + unit.share.value() * weight_of(first)
    and line.pixels.value()
      == side.start.pixels.value()
        + unit.pixels.value() * weight_of(first)
        + pixel * pixels_of(first)
}

// It's the interval of the side that one of the split's parts gets.
spec fn Interval.is_part(
  self,
  at: Int,
  parts: [(Extent, Tree)],
  side: Interval,
  unit: Length,
  pixel: Int,
) -> Bool {
  0 <= at < parts.size
    and is_one_share(unit, parts, side, pixel)
    and follows(@start, parts[..at], side, unit, pixel)
    and follows(@end, parts[..at + 1], side, unit, pixel)
}

proof fn part_is_portion(
  inner: Interval,
  at: Int,
  parts: [(Extent, Tree)],
  side: Interval,
  unit: Length,
  pixel: Int,
) {
  require inner.is_part(at, parts, side, unit, pixel)
  claim inner.is_portion(portion_of(parts, at), side, pixel)
}

// A share isn't negative, and it has some size if any part has a weight.
proof fn share_has_size(
  parts: [(Extent, Tree)],
  axis: Axis,
  side: Interval,
  unit: Length,
  pixel: Int,
) {
  require side.suits(:split(axis, parts), axis, pixel), is_one_share(unit, parts, side, pixel)
  claim if weight_of(parts) > 0 { unit.value() > (0, 0) } else { unit.value() >= (0, 0) }
  claim (unit.share.value() > 0) == (side.share() > 0)
}

proof fn part_is_within(
  inner: Interval,
  at: Int,
  parts: [(Extent, Tree)],
  axis: Axis,
  side: Interval,
  unit: Length,
  pixel: Int,
) {
  require side.suits(:split(axis, parts), axis, pixel), inner.is_part(at, parts, side, unit, pixel)
  claim side.start.value() <= inner.start.value() and inner.end.value() <= side.end.value()

  share_has_size(parts, axis, side, unit, pixel)
  prove weight_of(parts[..at]) >= 0 and pixels_of(parts[..at]) >= 0
  shares_after = share_count(parts) - weight_of(parts[..at + 1])
  pixels_after = pixels_of(parts) - pixels_of(parts[..at + 1])
  prove shares_after >= 0 and pixels_after >= 0
  prove side.end.share.value() - inner.end.share.value() == unit.share.value() * shares_after
  prove side.end.pixels.value() - inner.end.pixels.value()
    == unit.pixels.value() * shares_after + pixel * pixels_after
}

proof fn part_suits(
  inner: Interval,
  at: Int,
  parts: [(Extent, Tree)],
  axis: Axis,
  side: Interval,
  unit: Length,
  pixel: Int,
) {
  require side.suits(:split(axis, parts), axis, pixel), inner.is_part(at, parts, side, unit, pixel)
  claim inner.suits(parts[at].1, axis, pixel)

  (extent, part) = parts[at]
  shares = share_count(parts)
  divides_sum_evenly(part, axis, pixel / shares, shares, pixel / shares, 0)
  prove divides_evenly(part, axis, pixel)
  match extent {
    :pixels(size) => {
      prove inner.share() == 0 and inner.pixels() == size * pixel
      divides_sum_evenly(part, axis, pixel, 0, pixel, 0)
      divides_sum_evenly(part, axis, pixel, size, pixel, 0)
      room_scales(part, axis, false, size, 1, pixel)
    }
    :weight(weight) => {
      (share, pixels) = unit.value()
      share_has_size(parts, axis, side, unit, pixel)
      prove weight_of(parts) == shares and weight_of(parts) > 0
      prove inner.share() == share * weight and inner.pixels() == pixels * weight
      prove inner.start.value() < inner.end.value() and (inner.share() > 0) == (side.share() > 0)

      whole.divides_product(shares, share)
      whole.divides_product(shares, pixels)
      whole.divides_combination(shares, side.pixels(), 1, pixel, -pixels_of(parts))
      divides_sum_evenly(part, axis, side.pixels() / shares, 1, pixel / shares, -pixels_of(parts))
      prove divides_evenly(part, axis, share) and divides_evenly(part, axis, pixels)
      divides_sum_evenly(part, axis, share, weight, share, 0)
      divides_sum_evenly(part, axis, pixels, weight, pixels, 0)

      prove (side.pixels() - pixels_of(parts) * pixel) * weight == pixels * weight * shares
      room_scales(part, axis, side.share() > 0, pixels * weight, pixel, shares)
    }
  }
}
