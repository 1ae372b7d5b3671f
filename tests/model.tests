// What a layout asks for, worked out from the spec's words with plain fractions, and a way to
// generate layouts and pages. It calls none of the package's functions.

import big { Integer }
import gridstyles { Breakpoint, Extent, FixedSize, Layout, Page, Weight }
import random

// Always in lowest terms, so that == compares values.
pub data Fraction { top: Integer, bottom: Integer }

pub fn fraction(top: Integer, bottom: Integer) -> Fraction {
  common = top.magnitude.gcd(bottom.magnitude).to_integer()
  lowered_top = top.div_rem_floor(common) else panic("no denominator")
  lowered_bottom = bottom.div_rem_floor(common) else panic("no denominator")
  Fraction { top: lowered_top.quotient, bottom: lowered_bottom.quotient }
}

pub fn whole(n: Int) -> Fraction { fraction(Integer.from_int(n), Integer.from_int(1)) }

pub fn of(n: Integer) -> Fraction { fraction(n, Integer.from_int(1)) }

pub fn Fraction.plus(self, other: Fraction) -> Fraction {
  fraction(@top.mul(other.bottom).add(other.top.mul(@bottom)), @bottom.mul(other.bottom))
}

pub fn Fraction.minus(self, other: Fraction) -> Fraction { @plus(other.times(whole(-1))) }

pub fn Fraction.times(self, other: Fraction) -> Fraction {
  fraction(@top.mul(other.top), @bottom.mul(other.bottom))
}

pub fn Fraction.over(self, other: Fraction) -> Fraction {
  fraction(@top.mul(other.bottom), @bottom.mul(other.top))
}

pub fn Fraction.is_below(self, other: Fraction) -> Bool {
  @top.mul(other.bottom).compare(other.top.mul(@bottom)) < 0
}

pub data Container { width: Fraction, height: Fraction }

pub fn sized(width: Int, height: Int) -> Container {
  Container { width: whole(width), height: whole(height) }
}

// A stretch of one side, in pixels. In a container of 1 by 1, those are fractions of the whole.
pub data Share { offset: Fraction, size: Fraction }
pub data Seen { name: Text, x: Share, y: Share }

pub fn total(sizes: [Fraction]) -> Fraction {
  var sum = whole(0)
  for size in sizes { sum = sum.plus(size) }
  sum
}

// Where sizes[start..end] are, if the sizes are laid end to end.
pub fn share_of(sizes: [Fraction], start: Int, end: Int) -> Share {
  Share { offset: total(sizes[..start]), size: total(sizes[start..end]) }
}

// What a split's box has left once its fixed parts have taken their pixels.
data Leftover { is_row: Bool, size: Fraction, has_weights: Bool }

data Drawing {
  regions: List<Seen> = [],
  leftovers: List<Leftover> = [],
  fixed_parts_take_room: Bool = true,
}

fn parts_of(layout: Layout) -> List<(Extent, Layout)> {
  match layout {
    :region(_) | :empty => []
    :rows(parts) | :columns(parts) => parts.map(part => (Extent.weight(part.0), part.1))
    :sized_rows(parts) | :sized_columns(parts) => parts
  }
}

fn Drawing.add(edit self, layout: Layout, x: Share, y: Share) {
  if layout is :region(name) { @regions.push(Seen { name, x, y }) }

  is_row = layout is :rows(_) | :sized_rows(_)
  side = if is_row { y } else { x }
  parts = parts_of(layout)
  var left = side.size, weights = whole(0)
  for (extent, _) in parts {
    match extent {
      :pixels(size) => if @fixed_parts_take_room { left = left.minus(whole(size)) }
      :weight(weight) => weights = weights.plus(whole(weight))
    }
  }

  @leftovers.push(Leftover { is_row, size: left, has_weights: weights != whole(0) })
  var offset = side.offset
  for (extent, part) in parts {
    size = match extent {
      :pixels(size) => whole(size)
      :weight(weight) => left.times(whole(weight)).over(weights)
    }

    share = Share { offset, size }
    if is_row { @add(part, x, share) } else { @add(part, share, y) }
    offset = offset.plus(size)
  }
}

fn drawing(layout: Layout, container: Container, fixed_parts_take_room: Bool = true) -> Drawing {
  var drawn = Drawing { fixed_parts_take_room }
  x = Share { offset: whole(0), size: container.width }
  drawn.add(layout, x, Share { offset: whole(0), size: container.height })
  drawn
}

pub fn requested_in(container: Container, layout: Layout) -> List<Seen> {
  drawing(layout, container).regions
}

pub fn requested(layout: Layout) -> List<Seen> { requested_in(sized(1, 1), layout) }

// The sizes that the regions would have if fixed parts took nothing from the weighted ones.
pub fn with_nothing_taken(container: Container, layout: Layout) -> List<Seen> {
  drawing(layout, container, fixed_parts_take_room: false).regions
}

// A box that's the same in two containers is too small for its fixed parts, or they leave nothing
// for its weighted ones.
pub fn is_crowded(layout: Layout) -> Bool {
  larger = drawing(layout, sized(2, 2)).leftovers
  for i, left in drawing(layout, sized(1, 1)).leftovers {
    if left != larger[i] { continue }
    if left.size.is_below(whole(0)) or (left.size == whole(0) and left.has_weights) { return true }
  }

  false
}

// The container's two edges and then each region's two, at this width or height.
pub fn edges_at(size: Fraction, is_vertical: Bool, layout: Layout) -> List<Fraction> {
  var edges: List<Fraction> = [whole(0), size]
  for region in requested_in(Container { width: size, height: size }, layout) {
    share = if is_vertical { region.y } else { region.x }
    edges.extend([share.offset, share.offset.plus(share.size)])
  }

  edges
}

pub fn very_large() -> Fraction { of(Integer.from_int(2).pow(2_000)) }

// At this width or height, every split's fixed parts fit in its box.
pub fn fits(size: Fraction, is_vertical: Bool, layout: Layout) -> Bool {
  leftovers = drawing(layout, Container { width: size, height: size }).leftovers
  not leftovers.any(left => left.is_row == is_vertical and left.size.is_below(whole(0)))
}

// At this width or height, every split's fixed parts fit in its box, and no two edges are in the
// opposite order to the one that they have in a very large container.
pub fn is_large_enough(size: Fraction, is_vertical: Bool, layout: Layout) -> Bool {
  if not fits(size, is_vertical, layout) { return false }

  edges = edges_at(size, is_vertical, layout)
  later = edges_at(very_large(), is_vertical, layout)
  for i in 0..edges.size {
    for j in 0..edges.size {
      if edges[j].is_below(edges[i]) and later[i].is_below(later[j]) { return false }
    }
  }

  true
}

// Small weights make lines coincide, and large ones make the numbers outgrow an Int.
pub type Few = Int where 1 <= it <= 3
pub type Proportion = few(Few) | many(Weight)

// One edit in a page builder: split the box that's reached by `path`, and put a new one beside it.
pub data Cut { path: u8, is_row: Bool, weight: Proportion, name: u8 }

// Builds a layout by making each cut. A new box is empty if its name is already in use.
pub fn layout_from(cuts: [Cut], names: [Text]) -> Layout {
  var layout = Layout.empty, used = Set<Text>()
  for i, cut in cuts {
    name = names[Int(cut.name) % names.size]
    added: Layout = if used.has(name) { :empty } else { :region(name) }
    used.add(name)
    layout = if i == 0 { added } else { with_cut(layout, cut, cut.path, added) }
  }

  layout
}

fn with_cut(layout: Layout, cut: Cut, path: Int, added: Layout) -> Layout {
  weight: Weight = match cut.weight {
    :few(n) => n
    :many(n) => n
  }

  match layout {
    :region(_) | :empty => split(cut.is_row, [(1, layout), (weight, added)])
    :rows(parts) | :columns(parts) => {
      var edited = copy parts
      at = path % (parts.size + 1)
      if at == parts.size {
        edited.push((weight, added))
      } else {
        edited[at].1 = with_cut(parts[at].1, cut, path / (parts.size + 1), added)
      }

      split(layout is :rows(_), edited)
    }
    else => panic("cuts make no sized splits")
  }
}

fn split(is_row: Bool, take parts: List<(Weight, Layout)>) -> Layout {
  if is_row { :rows(parts) } else { :columns(parts) }
}

// A few pixels often fill a box exactly, and many make the sizes outgrow an Int.
pub type Several = Int where 1 <= it <= 12
pub type Fixing = weighted | few(Few) | several(Several) | many(FixedSize)

// Builds a layout by making each cut, and then fixes the size of some of its parts.
pub fn fixed_layout_from(cuts: [Cut], fixings: [Fixing], names: [Text]) -> Layout {
  var turn: Size = 0
  with_fixings(layout_from(cuts, names), [Fixing.weighted] + fixings, edit turn)
}

fn with_fixings(layout: Layout, fixings: [Fixing], edit turn: Size) -> Layout {
  var parts = parts_of(layout)
  for edit part in parts {
    turn += 1
    match fixings[turn % fixings.size] {
      :weighted => {}
      :few(n) => part.0 = :pixels(n)
      :several(n) => part.0 = :pixels(n)
      :many(n) => part.0 = :pixels(n)
    }

    part.1 = with_fixings(part.1, fixings, edit turn)
  }

  match layout {
    :rows(_) => :sized_rows(parts)
    :columns(_) => :sized_columns(parts)
    else => layout
  }
}

pub fn numbered(count: Size) -> List<Text> { List.filled_by(count, i => "r{i}") }

// With few names and widths, regions often come and go, and breakpoints are often neighbors.
pub const few_names: List<Text> = ["a", "b", "c", "d", "e"]

pub type Narrow = Int where 1 <= it <= 6
pub type Cuts = List<Cut> where it.size <= 8

pub fn page_from(base: Cuts, wider: [(Narrow, Cuts)]) -> Page {
  var breakpoints = List<Breakpoint>()
  for (min_width, cuts) in wider {
    if breakpoints.any(breakpoint => breakpoint.min_width == min_width) { continue }
    breakpoints.push(Breakpoint { min_width, layout: layout_from(cuts, few_names) })
  }

  Page { name: "p", keyboard_order: few_names, base: layout_from(base, few_names), breakpoints }
}

// The same, with some parts fixed. A layout that would be refused is blank.
pub fn fixed_page_from(base: Cuts, wider: [(Narrow, Cuts)], fixings: [Fixing]) -> Page {
  var page = page_from(base, wider)
  page.base = fixed_or_blank(page.base, fixings)
  for edit later in page.breakpoints { later.layout = fixed_or_blank(later.layout, fixings) }
  page
}

fn fixed_or_blank(layout: Layout, fixings: [Fixing]) -> Layout {
  var turn: Size = 0
  fixed = with_fixings(layout, [Fixing.weighted] + fixings, edit turn)
  if is_crowded(fixed) { :empty } else { fixed }
}

const usual_weights: List<Weight> = [1, 1, 1, 2, 3, 9, 33, 67, 999]
const usual_sizes: List<FixedSize> = [1, 2, 16, 64, 99, 100, 159, 160, 160, 319, 320, 400]
const usual_widths: List<gridstyles.Width> = [1, 319, 320, 321, 400, 720, 1200]

// A page whose sizes are near those of real screens. A layout that would be refused is blank.
pub fn life_size_page(edit rng: random.Rng) -> Page {
  keyboard_order = numbered(27)
  base = life_size_layout(edit rng)
  min_width = usual_widths[rng.below(usual_widths.size)]
  breakpoints = [Breakpoint { min_width, layout: life_size_layout(edit rng) }]
  Page { name: "p", keyboard_order, base, breakpoints }
}

fn life_size_layout(edit rng: random.Rng) -> Layout {
  var names = numbered(27)
  rng.shuffle(edit names)
  layout = life_size_box(3, edit names, edit rng)
  if is_crowded(layout) { :empty } else { layout }
}

fn life_size_box(splits: Size, edit names: List<Text>, edit rng: random.Rng) -> Layout {
  if splits == 0 {
    return if rng.below(5) == 0 { :empty } else { :region(names.remove(0)) }
  }

  var parts = List<(Extent, Layout)>()
  for _ in 0..2 + rng.below(2) {
    extent: Extent = if rng.below(4) == 0 {
      :pixels(usual_sizes[rng.below(usual_sizes.size)])
    } else {
      :weight(usual_weights[rng.below(usual_weights.size)])
    }

    parts.push((extent, life_size_box(rng.below(splits), edit names, edit rng)))
  }

  if rng.below(2) == 0 { :sized_rows(parts) } else { :sized_columns(parts) }
}

// Each of the page's layouts and the width where it starts, from the narrowest to the widest.
pub fn layouts_of(page: Page) -> List<(Int, Layout)> {
  [(0, page.base)] + page.breakpoints
    .sorted_by(later => later.min_width)
    .map(later => (Int(later.min_width), later.layout))
}
