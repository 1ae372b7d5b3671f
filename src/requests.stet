// What a layout asks for, as exact fractions. It's only used by claims, and shares no code with
// what they judge.

part proofs/requests

import big { multiply_both_sides }
import ./layout { Axis, Extent, Layout, Tree }

// A place along a side: `share` times the side's length, plus `pixels`.
pub spec data Edge { share: Int, pixels: Int }

// The piece of a side that runs from start/whole to end/whole. It would be taken/whole pixels
// longer if fixed parts took nothing from weighted ones.
pub spec data Portion { start: Edge, end: Edge, taken: Int, whole: Int }

// The two terms of a portion's length, times its `whole`.
pub spec fn Portion.share(self) -> Int { @end.share - @start.share }
pub spec fn Portion.pixels(self) -> Int { @end.pixels - @start.pixels }

pub spec data Request { name: Text, x: Portion, y: Portion }

pub spec fn Request.along(self, axis: Axis) -> Portion {
  if axis is :x { @x } else { @y }
}

// Among other things, it would have some length in any container, but for what's taken from it.
pub spec fn Portion.is_well_formed(self) -> Bool {
  own_pixels = @pixels() + @taken
  @whole > 0 and @share() >= 0 and @taken >= 0 and own_pixels >= 0 and @share() + own_pixels > 0
}

// The sized splits mean the same as the others, where a plain number is a weight.
pub spec fn tree_of(layout: Layout) -> Tree {
  match layout {
    :region(name) => :region(name)
    :empty => :empty
    :rows(_) | :sized_rows(_) => :split(:y, parts_of(layout))
    :columns(_) | :sized_columns(_) => :split(:x, parts_of(layout))
  }
}

pub spec fn parts_of(layout: Layout) -> [(Extent, Tree)] {
  match layout {
    :region(_) | :empty => []
    :rows(parts) | :columns(parts) => parts.map(part => (Extent.weight(part.0), tree_of(part.1)))
    :sized_rows(parts) | :sized_columns(parts) => parts.map(part => (part.0, tree_of(part.1)))
  }
}

// Returns the portion of the width and height that each region asks for, in the layout's order.
pub spec fn requested(layout: Layout) -> [Request] { requested_in(tree_of(layout)) }

pub spec fn requested_in(tree: Tree) -> [Request] {
  claim every request in result { request.x.is_well_formed() and request.y.is_well_formed() }

  all = Portion {
    start: Edge { share: 0, pixels: 0 },
    end: Edge { share: 1, pixels: 0 },
    taken: 0,
    whole: 1,
  }

  match tree {
    :region(name) => [Request { name, x: all, y: all }]
    :empty => []
    :split(axis, parts) => requested_by_first(parts.size, parts, axis)
  }
}

// Returns what's asked for by the first `count` parts of a split.
pub spec fn requested_by_first(count: Int, parts: [(Extent, Tree)], axis: Axis) -> [Request] {
  claim every request in result { request.x.is_well_formed() and request.y.is_well_formed() }

  if count <= 0 or count > parts.size { return [] }

  portion = portion_of(parts, count - 1)
  prove portion.is_well_formed()
  prove every request in requested_in(parts[count - 1].1) {
    request.along(axis).inside(portion).is_well_formed()
  } by {
    stays_well_formed(request.along(axis), portion)
  }

  requested_by_first(count - 1, parts, axis)
    + requested_in(parts[count - 1].1).map(request => request.inside(portion, axis))
}

pub spec fn have_distinct_names(asked: [Request]) -> Bool {
  every j in 0..asked.size {
    every i in 0..j { asked[i].name != asked[j].name }
  }
}

// The limit is written out, so that a change to the code's own limit can't go unnoticed.
pub spec fn is_too_deep(layout: Layout) -> Bool { not nests_within(1_000, layout) }

// The layout is one level, and its parts are on the next.
pub spec fn nests_within(levels: Int, layout: Layout) -> Bool {
  levels >= 1 and match layout {
    :region(_) | :empty => true
    :rows(parts) | :columns(parts) => every part in parts { nests_within(levels - 1, part.1) }
    :sized_rows(parts) | :sized_columns(parts) => every part in parts {
      nests_within(levels - 1, part.1)
    }
  }
}

pub spec fn weight_of(parts: [(Extent, Tree)]) -> Int {
  parts.sum(part => if part.0 is :weight(weight) { weight } else { 0 })
}

pub spec fn pixels_of(parts: [(Extent, Tree)]) -> Int {
  parts.sum(part => if part.0 is :pixels(size) { size } else { 0 })
}

// What's left of a box is cut into this many equal shares. With no weights, it's one blank.
pub spec fn share_count(parts: [(Extent, Tree)]) -> Int { max(weight_of(parts), 1) }

// A part follows the ones before it.
pub spec fn portion_of(parts: [(Extent, Tree)], at: Int) -> Portion {
  require 0 <= at < parts.size
  claim 0 <= result.start.share <= result.end.share <= result.whole

  // A fixed part has just its pixels. A weighted one has its share of the side, less that share of
  // all the fixed parts.
  claim match parts[at].0 {
    :pixels(size) => result.share() == 0 and result.pixels() == size * result.whole
    :weight(weight) => result.whole == weight_of(parts)
      and result.share() == weight
      and result.pixels() == -weight * pixels_of(parts)
  }

  Portion {
    start: edge_after(parts[..at], parts),
    end: edge_after(parts[..at + 1], parts),
    taken: if parts[at].0 is :weight(weight) { weight * pixels_of(parts) } else { 0 },
    whole: share_count(parts),
  }
}

// The first parts take their own pixels, and their weights' share of what all the fixed parts
// leave.
pub spec fn edge_after(first: [(Extent, Tree)], parts: [(Extent, Tree)]) -> Edge {
  Edge {
    share: weight_of(first),
    pixels: pixels_of(first) * share_count(parts) - weight_of(first) * pixels_of(parts),
  }
}

// A container's width or height. It lets a claim range over sizes beyond an Int's 64 bits.
pub spec data ContainerSize { pixels: Int } where pixels >= 0

// Each split's fixed parts fit in its box, if this one is length/pixel pixels long.
pub spec fn fits(tree: Tree, axis: Axis, length: Int, pixel: Int) -> Bool {
  :split(along, parts) = tree else return true
  if along != axis {
    return every part in parts { fits(part.1, axis, length, pixel) }
  }

  left = length - pixels_of(parts) * pixel
  left >= 0 and every part in parts {
    match part.0 {
      :pixels(size) => fits(part.1, axis, size, 1)
      :weight(weight) => fits(part.1, axis, left * weight, pixel * weight_of(parts))
    }
  }
}

// Some box that doesn't grow with the container has no room for its parts.
pub spec fn is_crowded(layout: Layout) -> Bool {
  not (has_room(tree_of(layout), :x, true, 0, 1) and has_room(tree_of(layout), :y, true, 0, 1))
}

// Each box that doesn't grow holds its fixed parts, with something left if it has weighted ones. If
// this box doesn't grow, it's length/pixel pixels long.
pub spec fn has_room(tree: Tree, axis: Axis, grows: Bool, length: Int, pixel: Int) -> Bool {
  :split(along, parts) = tree else return true
  if along != axis {
    return every part in parts { has_room(part.1, axis, grows, length, pixel) }
  }

  left = length - pixels_of(parts) * pixel
  (grows or left > 0 or (left == 0 and weight_of(parts) == 0)) and every part in parts {
    match part.0 {
      :pixels(size) => has_room(part.1, axis, false, size, 1)
      :weight(weight) => has_room(part.1, axis, grows, left * weight, pixel * weight_of(parts))
    }
  }
}

pub spec fn Request.inside(self, outer: Portion, axis: Axis) -> Request {
  if axis is :y {
    Request { ..self, y: @y.inside(outer) }
  } else {
    Request { ..self, x: @x.inside(outer) }
  }
}

// Turns a portion of `outer` into a portion of the side that `outer` is part of.
pub spec fn Portion.inside(self, outer: Portion) -> Portion {
  Portion {
    start: @start.inside(outer, @whole),
    end: @end.inside(outer, @whole),
    taken: outer.taken * @share() + outer.whole * @taken,
    whole: outer.whole * @whole,
  }
}

spec fn Edge.inside(self, outer: Portion, whole: Int) -> Edge {
  Edge {
    share: outer.start.share * whole + outer.share() * @share,
    pixels: outer.start.pixels * whole + outer.pixels() * @share + outer.whole * @pixels,
  }
}

pub spec fn Edge.along(self, length: Int, pixel: Int) -> Int { @share * length + @pixels * pixel }

// The piece from `start` to `end` is exactly this portion of a side that's `length` long, where a
// pixel is `pixel` long.
pub spec fn Portion.is_met_by(self, start: Int, end: Int, length: Int, pixel: Int) -> Bool {
  start * @whole == @start.along(length, pixel) and end * @whole == @end.along(length, pixel)
}
