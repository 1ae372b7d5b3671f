// What a layout asks for, as exact fractions. It's only used by claims, and shares no code with
// what they judge.

import big { multiply_both_sides }
import ./layout { Axis, Extent, Layout, Tree }

// The stretch of a side that runs from start/whole to end/whole of the way along it.
pub spec data Portion { start: Int, end: Int, whole: Int }

pub spec data Request { name: Text, x: Portion, y: Portion }

// The sized splits mean the same as the others, where a plain number is a weight.
pub spec fn tree_of(layout: Layout) -> Tree {
  match layout {
    :region(name) => :region(name)
    :empty => :empty
    :rows(_) | :sized_rows(_) => :split(:y, parts_of(layout))
    :columns(_) | :sized_columns(_) => :split(:x, parts_of(layout))
  }
}

pub spec fn parts_of(layout: Layout) -> [(Extent, Tree)] {
  match layout {
    :region(_) | :empty => []
    :rows(parts) | :columns(parts) => parts.map(part => (Extent.weight(part.0), tree_of(part.1)))
    :sized_rows(parts) | :sized_columns(parts) => parts.map(part => (part.0, tree_of(part.1)))
  }
}

// Returns the portion of the width and height that each region asks for, in the layout's order.
pub spec fn requested(layout: Layout) -> [Request] { requested_in(tree_of(layout)) }

pub spec fn requested_in(tree: Tree) -> [Request] {
  claim every request in result { request.x.whole > 0 and request.y.whole > 0 }

  all = Portion { start: 0, end: 1, whole: 1 }
  match tree {
    :region(name) => [Request { name, x: all, y: all }]
    :empty => []
    :split(axis, parts) => requested_by_first(parts.size, parts, axis)
  }
}

// Returns what's asked for by the first `count` parts of a split.
pub spec fn requested_by_first(count: Int, parts: [(Extent, Tree)], axis: Axis) -> [Request] {
  claim every request in result { request.x.whole > 0 and request.y.whole > 0 }

  if count <= 0 or count > parts.size { return [] }

  portion = portion_of(parts, count - 1)
  requested_by_first(count - 1, parts, axis)
    + requested_in(parts[count - 1].1).map(request => request.inside(portion, axis))
}

pub spec fn have_distinct_names(asked: [Request]) -> Bool {
  every j in 0..asked.size {
    every i in 0..j { asked[i].name != asked[j].name }
  }
}

// The limit is written out, so that a change to the code's own limit can't go unnoticed.
pub spec fn is_too_deep(layout: Layout) -> Bool { not nests_within(1_000, layout) }

// The layout is one level, and its parts are on the next.
pub spec fn nests_within(levels: Int, layout: Layout) -> Bool {
  levels >= 1 and match layout {
    :region(_) | :empty => true
    :rows(parts) | :columns(parts) => every part in parts { nests_within(levels - 1, part.1) }
    :sized_rows(parts) | :sized_columns(parts) => every part in parts {
      nests_within(levels - 1, part.1)
    }
  }
}

pub spec fn weight_of(parts: [(Extent, Tree)]) -> Int {
  parts.sum(part => if part.0 is :weight(weight) { weight } else { 0 })
}

// A part follows the ones before it, and gets its weight's share of all the weights.
pub spec fn portion_of(parts: [(Extent, Tree)], at: Int) -> Portion {
  require 0 <= at < parts.size
  claim 0 <= result.start < result.end <= result.whole

  start = weight_of(parts[..at])
  Portion { start, end: weight_of(parts[..at + 1]), whole: weight_of(parts) }
}

pub spec fn Request.inside(self, outer: Portion, axis: Axis) -> Request {
  if axis is :y {
    Request { ..self, y: @y.inside(outer) }
  } else {
    Request { ..self, x: @x.inside(outer) }
  }
}

// Turns a portion of `outer` into a portion of the side that `outer` is part of.
pub spec fn Portion.inside(self, outer: Portion) -> Portion {
  Portion {
    start: outer.start * @whole + (outer.end - outer.start) * @start,
    end: outer.start * @whole + (outer.end - outer.start) * @end,
    whole: outer.whole * @whole,
  }
}

// The stretch from `start` to `end` is exactly this portion of a side that's `length` long.
pub spec fn Portion.is_met_by(self, start: Int, end: Int, length: Int) -> Bool {
  start * @whole == @start * length and end * @whole == @end * length
}

// If the stretch from `from` to `to` is the portion `outer` of a side, and a stretch within that is
// its portion `inner`, then the second is the portion `inner.inside(outer)` of the side.
pub proof fn portions_nest(
  outer: Portion,
  from: Int,
  to: Int,
  length: Int,
  inner: Portion,
  start: Int,
  end: Int,
) {
  require outer.is_met_by(from, to, length), inner.is_met_by(start, end, to - from)
  claim inner.inside(outer).is_met_by(from + start, from + end, length)

  // Bring each equation to the common denominator, outer.whole * inner.whole.
  multiply_both_sides(inner.whole, from * outer.whole, outer.start * length)
  multiply_both_sides(outer.whole, start * inner.whole, inner.start * (to - from))
  multiply_both_sides(outer.whole, end * inner.whole, inner.end * (to - from))
  multiply_both_sides(inner.start, (to - from) * outer.whole, (outer.end - outer.start) * length)
  multiply_both_sides(inner.end, (to - from) * outer.whole, (outer.end - outer.start) * length)
}

pub proof fn first_parts_come_first(fewer: Int, more: Int, parts: [(Extent, Tree)], axis: Axis) {
  require 0 <= fewer <= more <= parts.size
  claim requested_by_first(fewer, parts, axis).is_prefix_of(requested_by_first(more, parts, axis))
  decreases more

  if fewer < more { first_parts_come_first(fewer, more - 1, parts, axis) }
}
