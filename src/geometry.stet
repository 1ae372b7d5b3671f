// Gives each region of a layout its rectangle, in units so small that every dividing line falls on
// a whole number of them.

part proofs/geometry

import big { Integer }
import ./layout { Axis, Extent, Tree, total_pixels, total_weight }
import ./length { Length }
import ./requests {
  Portion, Request, has_room, pixels_of, portion_of, requested_by_first, requested_in, share_count,
  weight_of,
}
import ./whole { divides }

// How many units there are in a pixel, and so in a Length's share of the whole container.
pub data Scale { x: Integer, y: Integer }

// Both ends are measured from the container's start.
pub data Interval { start: Length, end: Length }
pub data Rectangle { x: Interval, y: Interval }
pub data Tile { name: Text, rectangle: Rectangle }

pub fn Rectangle.along(self, axis: Axis) -> read Interval {
  match axis {
    :x => @x
    :y => @y
  }
}

fn Scale.along(self, axis: Axis) -> read Integer {
  match axis {
    :x => @x
    :y => @y
  }
}

// The two terms of an interval's length.
pub spec fn Interval.share(self) -> Int { @end.share.value() - @start.share.value() }
pub spec fn Interval.pixels(self) -> Int { @end.pixels.value() - @start.pixels.value() }

pub spec fn Interval.is_within(self, outer: Interval) -> Bool {
  outer.start.value() <= @start.value() < @end.value() <= outer.end.value()
}

pub spec fn Interval.is_apart_from(self, other: Interval) -> Bool {
  @end.value() <= other.start.value() or other.end.value() <= @start.value()
}

// In a very large container, each tile has some area and is inside the bounds, and no two overlap.
pub spec fn are_packed(tiles: [Tile], bounds: Rectangle) -> Bool {
  every tile in tiles {
    tile.rectangle.x.is_within(bounds.x) and tile.rectangle.y.is_within(bounds.y)
  }
    and every j in 0..tiles.size {
      every i in 0..j {
        tiles[i].rectangle.x.is_apart_from(tiles[j].rectangle.x)
          or tiles[i].rectangle.y.is_apart_from(tiles[j].rectangle.y)
      }
    }
}

// It's that portion in a container of any size, since each term of a Length is right by itself.
pub spec fn Interval.is_portion(self, portion: Portion, side: Interval, pixel: Int) -> Bool {
  (share, pixels) = side.start.value()
  portion.is_met_by(@start.share.value() - share, @end.share.value() - share, side.share(), 0)
    and portion.is_met_by(
      @start.pixels.value() - pixels,
      @end.pixels.value() - pixels,
      side.pixels(),
      pixel,
    )
}

pub spec fn Tile.meets(self, request: Request, bounds: Rectangle, scale: Scale) -> Bool {
  @name == request.name
    and @rectangle.x.is_portion(request.x, bounds.x, scale.x.value())
    and @rectangle.y.is_portion(request.y, bounds.y, scale.y.value())
}

pub spec fn all_meet(tiles: [Tile], asked: [Request], bounds: Rectangle, scale: Scale) -> Bool {
  tiles.size == asked.size and every i in 0..tiles.size { tiles[i].meets(asked[i], bounds, scale) }
}

// Each of the layout's splits along the axis leaves no remainder of this number.
pub spec fn divides_evenly(tree: Tree, axis: Axis, number: Int) -> Bool {
  :split(along, parts) = tree else return true

  // Across a split, each part has the whole side.
  shares = if along == axis { share_count(parts) } else { 1 }
  divides(shares, number) and every part in parts { divides_evenly(part.1, axis, number / shares) }
}

// The side has room for the layout, which divides it and a pixel without any remainder.
spec fn Interval.suits(self, tree: Tree, axis: Axis, pixel: Int) -> Bool {
  @start.value() < @end.value()
    and pixel > 0
    and has_room(tree, axis, @share() > 0, @pixels(), pixel)
    and divides_evenly(tree, axis, @share())
    and divides_evenly(tree, axis, @pixels())
    and divides_evenly(tree, axis, pixel)
}

pub spec fn Rectangle.suits(self, tree: Tree, scale: Scale) -> Bool {
  @x.suits(tree, :x, scale.x.value()) and @y.suits(tree, :y, scale.y.value())
}

// Returns the container's rectangle, in a scale that the layout divides without any remainder.
pub fn canvas(tree: Tree) -> (Rectangle, Scale) {
  proved require has_room(tree, :x, true, 0, 1), has_room(tree, :y, true, 0, 1)
  claim result.0.suits(tree, result.1)
  claim result.0.x.is_whole_side(result.1.x) and result.0.y.is_whole_side(result.1.y)

  scale = Scale { x: units_needed(tree, :x), y: units_needed(tree, :y) }

  // There's as much room in these units as there is in pixels.
  proof whole_side_suits(tree, :x, scale.x.value())
  proof whole_side_suits(tree, :y, scale.y.value())
  (Rectangle { x: whole_side(scale.x), y: whole_side(scale.y) }, scale)
}

pub spec fn Interval.is_whole_side(self, pixel: Integer) -> Bool {
  pixel.value() > 0 and @start.value() == (0, 0) and @end.value() == (pixel.value(), 0)
}

fn whole_side(pixel: Integer) -> Interval {
  Interval { start: Length.of_share(whole.zero()), end: Length.of_share(pixel) }
}

// Returns a number that the layout divides without any remainder, as it does every multiple of it.
fn units_needed(tree: Tree, axis: Axis) -> Integer {
  claim result.value() > 0 and divides_evenly(tree, axis, result.value())

  match tree {
    :region(_) | :empty => whole.one()
    :split(along, parts) => {
      var units = whole.one()
      for at, (_, part) in parts {
        invariant every i in 0..at { divides_evenly(parts[i].1, axis, units.value()) }

        needed = units_needed(part, axis)
        units = whole.lcm(units, needed)
        proof divides_multiple_evenly(part, axis, needed.value(), units.value())
      }

      if axis == along { units.mul(shares_in(parts)) } else { units }
    }
  }
}

// How many equal shares the fixed parts leave. If there are no weights, they leave one blank.
fn shares_in(parts: [(Extent, Tree)]) -> Integer {
  claim result.value() == share_count(parts)

  weights = total_weight(parts)
  if weights.is_zero() { whole.one() } else { weights }
}

// Returns a tile for each region, in the order that the layout names them.
pub fn tiles(tree: Tree, bounds: Rectangle, scale: Scale) -> List<Tile> {
  proved require bounds.suits(tree, scale)
  claim are_packed(result, bounds)
  claim all_meet(result, requested_in(tree), bounds, scale)

  match tree {
    :region(name) => [Tile { name, rectangle: bounds }]
    :empty => []
    :split(axis, parts) => split(parts, bounds, axis, scale)
  }
}

fn split(parts: [(Extent, Tree)], bounds: Rectangle, axis: Axis, scale: Scale) -> List<Tile> {
  proved require bounds.suits(:split(axis, parts), scale)
  claim are_packed(result, bounds)
  claim all_meet(result, requested_by_first(parts.size, parts, axis), bounds, scale)

  side = bounds.along(axis)
  pixel = scale.along(axis)
  unit = one_share(parts, side, pixel)
  var placed = List<Tile>(), start = side.start
  for at, (extent, part) in parts {
    invariant follows(start, parts[..at], side, unit, pixel.value())

    // The parts so far are done, and lie wholly before the next one, so it can't overlap them.
    invariant are_packed(placed, bounds)
    invariant all_meet(placed, requested_by_first(at, parts, axis), bounds, scale)
    invariant every tile in placed { tile.rectangle.along(axis).end.value() <= start.value() }

    end = start.plus(match extent {
      :pixels(size) => Length.of_pixels(pixel.mul_int(size))
      :weight(weight) => unit.times(weight)
    })

    inner = bounds.narrowed(axis, Interval { start, end })
    prove follows(end, parts[..at + 1], side, unit, pixel.value())
    proof part_suits(inner.along(axis), at, parts, axis, side, unit, pixel.value())
    proof part_is_portion(inner.along(axis), at, parts, side, unit, pixel.value())
    proof part_is_within(inner.along(axis), at, parts, axis, side, unit, pixel.value())
    added = tiles(part, inner, scale)
    spec portion = portion_of(parts, at)
    spec asked = requested_in(part)
    prove every i in 0..added.size {
      added[i].meets(asked[i].inside(portion, axis), bounds, scale)
    } by {
      portions_nest(
        added[i].rectangle.along(axis),
        if axis is :y { asked[i].y } else { asked[i].x },
        inner.along(axis),
        portion,
        side,
        pixel.value(),
      )
    }

    placed.append(added)
    start = end
  }

  placed
}

// Returns what a weight of 1 gets, once the fixed parts have taken their pixels.
fn one_share(parts: [(Extent, Tree)], side: Interval, pixel: Integer) -> Length {
  proved require divides(share_count(parts), side.share()),
    divides(share_count(parts), side.pixels()),
    divides(share_count(parts), pixel.value())
  claim is_one_share(result, parts, side, pixel.value())

  left = side.end.minus(side.start).minus(Length.of_pixels(total_pixels(parts).mul(pixel)))
  shares = shares_in(parts)
  Length {
    share: whole.exact_quotient(left.share, shares),
    pixels: whole.exact_quotient(left.pixels, shares),
  }
}

fn Rectangle.narrowed(self, axis: Axis, take interval: Interval) -> Rectangle {
  match axis {
    :x => Rectangle { x: interval, y: @y }
    :y => Rectangle { x: @x, y: interval }
  }
}
