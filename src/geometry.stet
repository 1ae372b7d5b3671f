// Gives each region of a layout its rectangle, on a canvas whose size is chosen so that every
// dividing line falls on a whole number.

part proofs/geometry

import big { Integer }
import ./layout { Axis, Extent, Tree }
import ./requests { Portion, Request, portion_of, requested_by_first, requested_in, weight_of }
import ./whole { divides }

pub data Interval { start: Integer, end: Integer }
pub data Rectangle { x: Interval, y: Interval }
pub data Tile { name: Text, rectangle: Rectangle }

pub fn Rectangle.along(self, axis: Axis) -> read Interval {
  match axis {
    :x => @x
    :y => @y
  }
}

pub spec fn Interval.length(self) -> Int { @end.value() - @start.value() }

pub spec fn Interval.is_within(self, outer: Interval) -> Bool {
  outer.start.value() <= @start.value() < @end.value() <= outer.end.value()
}

pub spec fn Interval.is_apart_from(self, other: Interval) -> Bool {
  @end.value() <= other.start.value() or other.end.value() <= @start.value()
}

pub spec fn Rectangle.has_area(self) -> Bool { @x.length() > 0 and @y.length() > 0 }

// Each tile has some area and is inside the bounds, and no two overlap.
pub spec fn are_packed(tiles: [Tile], bounds: Rectangle) -> Bool {
  every tile in tiles {
    tile.rectangle.x.is_within(bounds.x) and tile.rectangle.y.is_within(bounds.y)
  }
    and every j in 0..tiles.size {
      every i in 0..j {
        tiles[i].rectangle.x.is_apart_from(tiles[j].rectangle.x)
          or tiles[i].rectangle.y.is_apart_from(tiles[j].rectangle.y)
      }
    }
}

pub spec fn Interval.is_portion(self, portion: Portion, side: Interval) -> Bool {
  origin = side.start.value()
  portion.is_met_by(@start.value() - origin, @end.value() - origin, side.length())
}

pub spec fn Tile.meets(self, request: Request, bounds: Rectangle) -> Bool {
  @name == request.name
    and @rectangle.x.is_portion(request.x, bounds.x)
    and @rectangle.y.is_portion(request.y, bounds.y)
}

pub spec fn all_meet(tiles: [Tile], asked: [Request], bounds: Rectangle) -> Bool {
  tiles.size == asked.size and every i in 0..tiles.size { tiles[i].meets(asked[i], bounds) }
}

// Each of the layout's splits along the axis leaves no remainder, on a side of this length.
spec fn divides_evenly(tree: Tree, axis: Axis, length: Int) -> Bool {
  match tree {
    :region(_) | :empty => true
    :split(along, parts) => parts_divide_evenly(parts, along == axis, axis, length)
  }
}

spec fn parts_divide_evenly(
  parts: [(Extent, Tree)],
  is_split: Bool,
  axis: Axis,
  length: Int,
) -> Bool {
  shares = share_count(parts, is_split)
  divides(shares, length) and every part in parts { divides_evenly(part.1, axis, length / shares) }
}

// How many equal shares a side is cut into. Across a split, each part has the whole side.
spec fn share_count(parts: [(Extent, Tree)], is_split: Bool) -> Int {
  claim result >= 1

  if is_split and parts.size > 0 { weight_of(parts) } else { 1 }
}

pub spec fn Rectangle.suits(self, tree: Tree) -> Bool {
  divides_evenly(tree, :x, @x.length()) and divides_evenly(tree, :y, @y.length())
}

// Returns a rectangle that the layout divides without any remainder.
pub fn canvas(tree: Tree) -> Rectangle {
  claim result.has_area() and result.suits(tree)

  Rectangle {
    x: Interval { start: Integer.from_int(0), end: units_needed(tree, :x) },
    y: Interval { start: Integer.from_int(0), end: units_needed(tree, :y) },
  }
}

// Returns a length that the layout divides without any remainder, as it does every multiple of it.
fn units_needed(tree: Tree, axis: Axis) -> Integer {
  claim result.value() > 0 and divides_evenly(tree, axis, result.value())

  match tree {
    :region(_) | :empty => whole.one()
    :split(along, parts) => {
      var units = whole.one()
      for at, (_, part) in parts {
        invariant every i in 0..at { divides_evenly(parts[i].1, axis, units.value()) }

        needed = units_needed(part, axis)
        units = whole.lcm(units, needed)
        proof divides_multiple_evenly(part, axis, needed.value(), units.value())
      }

      if axis == along and not parts.is_empty() {
        proof whole.divides_product(weight_of(parts), units.value())
        units.mul(total_weight(parts))
      } else {
        units
      }
    }
  }
}

fn total_weight(parts: [(Extent, Tree)]) -> Integer {
  claim result.value() == weight_of(parts)
  claim result.value() >= parts.size

  var total = Integer.from_int(0)
  for (extent, _) in parts { total = total.add_int(extent.weight_or_zero()) }
  total
}

// Returns a tile for each region, in the order that the layout names them.
pub fn tiles(tree: Tree, bounds: Rectangle) -> List<Tile> {
  proved require bounds.has_area(), bounds.suits(tree)
  claim are_packed(result, bounds)
  claim all_meet(result, requested_in(tree), bounds)

  match tree {
    :region(name) => [Tile { name, rectangle: bounds }]
    :empty => []
    :split(axis, parts) => split(parts, bounds, axis)
  }
}

fn split(parts: [(Extent, Tree)], bounds: Rectangle, axis: Axis) -> List<Tile> {
  proved require bounds.has_area()
  proved require parts_divide_evenly(parts, axis is :x, :x, bounds.x.length())
  proved require parts_divide_evenly(parts, axis is :y, :y, bounds.y.length())
  claim are_packed(result, bounds)
  claim all_meet(result, requested_by_first(parts.size, parts, axis), bounds)

  if parts.is_empty() { return [] }

  side = bounds.along(axis)
  unit = whole.exact_quotient(side.end.sub(side.start), total_weight(parts))
  proof whole.divides_product(weight_of(parts), unit.value())
  var placed = List<Tile>(), start = side.start
  for at, (extent, part) in parts {
    invariant start.value() == side.start.value() + unit.value() * weight_of(parts[..at])

    // The parts so far are done, and lie wholly before the next one, so it can't overlap them.
    invariant are_packed(placed, bounds)
    invariant all_meet(placed, requested_by_first(at, parts, axis), bounds)
    invariant every tile in placed { tile.rectangle.along(axis).end.value() <= start.value() }

    weight = extent.weight_or_zero()
    end = start.add(unit.mul_int(weight))
    prove weight_of(parts[..at]) + weight <= weight_of(parts)
    prove side.start.value() <= start.value() < end.value() <= side.end.value()
    inner = bounds.narrowed(axis, Interval { start, end })
    proof whole.divides_product(unit.value(), weight)
    proof divides_multiple_evenly(part, axis, unit.value(), unit.value() * weight)
    added = tiles(part, inner)
    spec portion = portion_of(parts, at)
    spec asked = requested_in(part)
    prove inner.along(axis).is_portion(portion, side)
    prove every i in 0..added.size { added[i].meets(asked[i].inside(portion, axis), bounds) } by {
      portions_nest(
        added[i].rectangle.along(axis),
        if axis is :y { asked[i].y } else { asked[i].x },
        inner.along(axis),
        portion,
        side,
      )
    }

    placed.append(added)
    start = end
  }

  placed
}

fn Rectangle.narrowed(self, axis: Axis, take interval: Interval) -> Rectangle {
  match axis {
    :x => Rectangle { x: interval, y: @y }
    :y => Rectangle { x: @x, y: interval }
  }
}
