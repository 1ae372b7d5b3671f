// What a layout's fixed parts demand: how large a container has to be for them to fit, and which
// regions they take their room from.

part proofs/fit

import big { Integer }
import ./layout { Axis, Extent, LayoutError, Tree, total_pixels, total_weight }
import ./length { Length }
import ./requests {
  ContainerSize, Portion, Request, fits, has_room, pixels_of, portion_of, requested_by_first,
  requested_in,
}
import ./whole { larger_of }

// What the fixed parts demand along one axis, which a Grid doesn't show.
pub data Demand {
  fitting_size: Integer,   // The least whole size of container from which they all fit.
  taken_from: List<Bool>,  // Whether they take from each region, in the layout's order.
}

pub data Demands { x: Demand, y: Demand }

pub fn Demands.along(self, axis: Axis) -> read Demand {
  match axis {
    :x => @x
    :y => @y
  }
}

spec fn Demand.is_of(self, tree: Tree, axis: Axis) -> Bool {
  are_taken_from(@taken_from, requested_in(tree), axis, false)
    and @fitting_size.value() >= 0
    and every size: ContainerSize {
      fits(tree, axis, size.pixels, 1) == (size.pixels >= @fitting_size.value())
    }
}

pub spec fn Demands.are_of(self, tree: Tree) -> Bool { @x.is_of(tree, :x) and @y.is_of(tree, :y) }

// What's taken from a box is also taken from each region that has a share of it.
spec fn is_taken_from(portion: Portion, is_box_taken_from: Bool) -> Bool {
  portion.taken > 0 or (is_box_taken_from and portion.share() > 0)
}

spec fn are_taken_from(
  answers: [Bool],
  asked: [Request],
  axis: Axis,
  is_box_taken_from: Bool,
) -> Bool {
  answers.size == asked.size and every i in 0..asked.size {
    answers[i] == is_taken_from(asked[i].along(axis), is_box_taken_from)
  }
}

// Fails if some box has no room for its parts, however large the container is.
pub fn demand(tree: Tree, axis: Axis) -> Demand fails LayoutError {
  claim if has_room(tree, axis, true, 0, 1) { succeeds } else { fails :no_room }
  claim if succeeds { result.is_of(tree, axis) }

  Demand {
    fitting_size: fitting_size(tree, axis),
    taken_from: regions_taken_from(tree, axis, false),
  }
}

// Returns whether fixed parts have taken something from each region's size along the axis.
fn regions_taken_from(tree: Tree, axis: Axis, is_box_taken_from: Bool) -> List<Bool> {
  claim are_taken_from(result, requested_in(tree), axis, is_box_taken_from)

  :split(along, parts) = tree else return if tree is :region(_) { [is_box_taken_from] } else { [] }

  takes_here = along == axis and parts.any(part => part.0 is :pixels(_))
  proof fixed_parts_have_pixels(parts)
  var regions = List<Bool>()
  for at, (extent, part) in parts {
    invariant are_taken_from(regions, requested_by_first(at, parts, along), axis, is_box_taken_from)

    // A fixed part keeps its pixels, whatever was taken from the box that it's in.
    is_fixed = along == axis and extent is :pixels(_)
    added = regions_taken_from(part, axis, (is_box_taken_from or takes_here) and not is_fixed)
    spec portion = portion_of(parts, at)
    spec asked = requested_in(part)
    prove portion.is_well_formed() and (portion.share() > 0) == (extent is :weight(_))
    prove (portion.taken > 0) == (extent is :weight(_) and pixels_of(parts) > 0)
    prove every i in 0..added.size {
      added[i] == is_taken_from(asked[i].inside(portion, along).along(axis), is_box_taken_from)
    } by {
      taking_nests(asked[i].along(axis), portion)
    }

    regions.append(added)
  }

  regions
}

// Returns the least whole size from which everything fits along the axis. It fails if some box has
// no room for its parts, however large the container is.
fn fitting_size(tree: Tree, axis: Axis) -> Integer fails LayoutError {
  claim if has_room(tree, axis, true, 0, 1) { succeeds } else { fails :no_room }
  claim if succeeds {
    result.value() >= 0 and every size: ContainerSize {
      fits(tree, axis, size.pixels, 1) == (size.pixels >= result.value())
    }
  }

  fitting_size_for_box(tree, axis, Length.of_share(whole.one()), whole.one())
}

// Returns the same for one box, which is `side` long, where a pixel is `pixel` long.
fn fitting_size_for_box(tree: Tree, axis: Axis, side: Length, pixel: Integer) -> Integer
    fails LayoutError {
  proved require side.share.value() >= 0, pixel.value() > 0
  claim if has_room(tree, axis, side.share.value() > 0, side.pixels.value(), pixel.value()) {
    succeeds
  } else {
    fails :no_room
  }

  claim if succeeds {
    result.value() >= 0 and every size: ContainerSize {
      fits(tree, axis, side.at(size), pixel.value()) == (size.pixels >= result.value())
    }
  }

  :split(along, parts) = tree else return whole.zero()
  if along != axis {
    var fitting = whole.zero()
    for at, (_, part) in parts {
      invariant fitting.value() >= 0
      invariant every done in parts[..at] {
        has_room(done.1, axis, side.share.value() > 0, side.pixels.value(), pixel.value())
      }

      invariant every size: ContainerSize {
        (every done in parts[..at] { fits(done.1, axis, side.at(size), pixel.value()) })
          == (size.pixels >= fitting.value())
      }

      fitting = larger_of(fitting, fitting_size_for_box(part, axis, side, pixel))
    }

    return fitting
  }

  weights = total_weight(parts)
  left = side.minus(Length.of_pixels(total_pixels(parts).mul(pixel)))
  if left.share.is_zero() {
    if left.pixels.sign() < 0 { fail LayoutError.no_room }
    if left.pixels.is_zero() and not weights.is_zero() { fail LayoutError.no_room }
  }

  // Multiplying the pixel by the weights stands in for dividing what's left by them.
  finer = pixel.mul(weights)
  var fitting = left.least_nonnegative_size()
  for at, (extent, part) in parts {
    invariant fitting.value() >= 0
    invariant every done in parts[..at] {
      match done.0 {
        :pixels(size) => has_room(done.1, axis, false, size, 1)
        :weight(weight) => has_room(
          done.1,
          axis,
          side.share.value() > 0,
          left.pixels.value() * weight,
          finer.value(),
        )
      }
    }

    invariant every size: ContainerSize {
      (left.at(size) >= 0 and every done in parts[..at] {
        match done.0 {
          :pixels(fixed) => fits(done.1, axis, fixed, 1)
          :weight(weight) => fits(done.1, axis, left.at(size) * weight, finer.value())
        }
      }) == (size.pixels >= fitting.value())
    }

    if part is not :split(_, _) { continue }

    needed = match extent {
      :pixels(size) =>
        fitting_size_for_box(part, axis, Length.of_pixels(Integer.from_int(size)), whole.one())
      :weight(weight) => fitting_size_for_box(part, axis, left.times(weight), finer)
    }

    fitting = larger_of(fitting, needed)
  }

  fitting
}
