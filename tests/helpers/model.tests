// What a layout asks for, worked out from the spec's words with plain fractions. It calls none of
// the package's functions.

import big { Integer }
import gridstyles { Extent, Layout }
import ./fractions { Fraction, of, total, whole }

pub data Container { width: Fraction, height: Fraction }

pub fn sized(width: Int, height: Int) -> Container {
  Container { width: whole(width), height: whole(height) }
}

// A piece of one side, in pixels. In a container of 1 by 1, those are fractions of the whole.
pub data Share { offset: Fraction, size: Fraction }
pub data Seen { name: Text, x: Share, y: Share }

// Where sizes[start..end] are, if the sizes are laid end to end.
pub fn share_of(sizes: [Fraction], start: Int, end: Int) -> Share {
  Share { offset: total(sizes[..start]), size: total(sizes[start..end]) }
}

// What a split's box has left once its fixed parts have taken their pixels.
data Leftover { is_row: Bool, size: Fraction, has_weights: Bool }

data Drawing {
  regions: List<Seen> = [],
  leftovers: List<Leftover> = [],
  fixed_parts_take_room: Bool = true,
}

pub fn parts_of(layout: Layout) -> List<(Extent, Layout)> {
  match layout {
    :region(_) | :empty => []
    :rows(parts) | :columns(parts) => parts.map(part => (Extent.weight(part.0), part.1))
    :sized_rows(parts) | :sized_columns(parts) => parts
  }
}

fn Drawing.add(edit self, layout: Layout, x: Share, y: Share) {
  if layout is :region(name) { @regions.push(Seen { name, x, y }) }

  is_row = layout is :rows(_) | :sized_rows(_)
  side = if is_row { y } else { x }
  parts = parts_of(layout)
  var left = side.size, weights = whole(0)
  for (extent, _) in parts {
    match extent {
      :pixels(size) => if @fixed_parts_take_room { left = left.minus(whole(size)) }
      :weight(weight) => weights = weights.plus(whole(weight))
    }
  }

  @leftovers.push(Leftover { is_row, size: left, has_weights: weights != whole(0) })
  var offset = side.offset
  for (extent, part) in parts {
    size = match extent {
      :pixels(size) => whole(size)
      :weight(weight) => left.times(whole(weight)).over(weights)
    }

    share = Share { offset, size }
    if is_row { @add(part, x, share) } else { @add(part, share, y) }
    offset = offset.plus(size)
  }
}

fn drawing(layout: Layout, container: Container, fixed_parts_take_room: Bool = true) -> Drawing {
  var drawn = Drawing { fixed_parts_take_room }
  x = Share { offset: whole(0), size: container.width }
  drawn.add(layout, x, Share { offset: whole(0), size: container.height })
  drawn
}

pub fn requested_in(container: Container, layout: Layout) -> List<Seen> {
  drawing(layout, container).regions
}

pub fn requested(layout: Layout) -> List<Seen> { requested_in(sized(1, 1), layout) }

// The sizes that the regions would have if fixed parts took nothing from the weighted ones.
pub fn with_nothing_taken(container: Container, layout: Layout) -> List<Seen> {
  drawing(layout, container, fixed_parts_take_room: false).regions
}

// A box that's the same in two containers is too small for its fixed parts, or they leave nothing
// for its weighted ones.
pub fn is_crowded(layout: Layout) -> Bool {
  larger = drawing(layout, sized(2, 2)).leftovers
  for i, left in drawing(layout, sized(1, 1)).leftovers {
    if left != larger[i] { continue }
    if left.size.is_below(whole(0)) or (left.size == whole(0) and left.has_weights) { return true }
  }

  false
}

// The container's two edges and then each region's two, at this width or height.
pub fn edges_at(size: Fraction, is_vertical: Bool, layout: Layout) -> List<Fraction> {
  var edges: List<Fraction> = [whole(0), size]
  for region in requested_in(Container { width: size, height: size }, layout) {
    share = if is_vertical { region.y } else { region.x }
    edges.extend([share.offset, share.offset.plus(share.size)])
  }

  edges
}

pub fn very_large() -> Fraction { of(Integer.from_int(2).pow(2_000)) }

// At this width or height, every split's fixed parts fit in its box.
pub fn fits(size: Fraction, is_vertical: Bool, layout: Layout) -> Bool {
  leftovers = drawing(layout, Container { width: size, height: size }).leftovers
  not leftovers.any(left => left.is_row == is_vertical and left.size.is_below(whole(0)))
}

// At this width or height, every split's fixed parts fit in its box, and no two edges are in the
// opposite order to the one that they have in a very large container.
pub fn is_large_enough(size: Fraction, is_vertical: Bool, layout: Layout) -> Bool {
  if not fits(size, is_vertical, layout) { return false }

  edges = edges_at(size, is_vertical, layout)
  later = edges_at(very_large(), is_vertical, layout)
  for i in 0..edges.size {
    for j in 0..edges.size {
      if edges[j].is_below(edges[i]) and later[i].is_below(later[j]) { return false }
    }
  }

  true
}
