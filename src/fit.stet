// Whether each split's fixed parts fit in its box.

import big { Integer }
import ./layout { Axis, LayoutError, Tree, total_pixels, total_weight }
import ./length { Length }
import ./requests { has_room }
import ./whole

// Fails if some box along the axis has no room for its parts, however large the container is.
pub fn check(tree: Tree, axis: Axis) fails LayoutError {
  claim if has_room(tree, axis, true, 0, 1) { succeeds } else { fails :no_room }

  check_box(tree, axis, Length.of_share(whole.one()), whole.one())
}

// The box is `side` long, where a pixel is `pixel` long.
fn check_box(tree: Tree, axis: Axis, side: Length, pixel: Integer) fails LayoutError {
  proved require side.share.value() >= 0, pixel.value() > 0
  claim if has_room(tree, axis, side.share.value() > 0, side.pixels.value(), pixel.value()) {
    succeeds
  } else {
    fails :no_room
  }

  :split(along, parts) = tree else return
  if along != axis {
    for (_, part) in parts { check_box(part, axis, side, pixel) }
    return
  }

  weights = total_weight(parts)
  left = side.minus(Length.of_pixels(total_pixels(parts).mul(pixel)))
  if left.share.is_zero() {
    if left.pixels.sign() < 0 { fail LayoutError.no_room }
    if left.pixels.is_zero() and not weights.is_zero() { fail LayoutError.no_room }
  }

  // Multiplying the pixel by the weights stands in for dividing what's left by them.
  finer = pixel.mul(weights)
  for (extent, part) in parts {
    match extent {
      :pixels(size) => check_box(part, axis, Length.of_pixels(Integer.from_int(size)), whole.one())
      :weight(weight) => check_box(part, axis, left.times(weight), finer)
    }
  }
}
