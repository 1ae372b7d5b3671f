// Builds layouts and pages from generated values.

import gridstyles { Breakpoint, Extent, FixedSize, Layout, Page, Weight }
import random
import ./model { is_crowded, parts_of }

// Small weights make lines coincide, and large ones make the numbers outgrow an Int.
pub type Few = Int where 1 <= it <= 3
pub type Proportion = few(Few) | many(Weight)

// One edit in a page builder: split the box that's reached by `path`, and put a new one beside it.
pub data Cut { path: u8, is_row: Bool, weight: Proportion, name: u8 }

// Builds a layout by making each cut. A new box is empty if its name is already in use.
pub fn layout_from(cuts: [Cut], names: [Text]) -> Layout {
  var layout = Layout.empty, used = Set<Text>()
  for i, cut in cuts {
    name = names[Int(cut.name) % names.size]
    added: Layout = if used.has(name) { :empty } else { :region(name) }
    used.add(name)
    layout = if i == 0 { added } else { with_cut(layout, cut, cut.path, added) }
  }

  layout
}

fn with_cut(layout: Layout, cut: Cut, path: Int, added: Layout) -> Layout {
  weight: Weight = match cut.weight {
    :few(n) => n
    :many(n) => n
  }

  match layout {
    :region(_) | :empty => split(cut.is_row, [(1, layout), (weight, added)])
    :rows(parts) | :columns(parts) => {
      var edited = copy parts
      at = path % (parts.size + 1)
      if at == parts.size {
        edited.push((weight, added))
      } else {
        edited[at].1 = with_cut(parts[at].1, cut, path / (parts.size + 1), added)
      }

      split(layout is :rows(_), edited)
    }
    else => panic("cuts make no sized splits")
  }
}

fn split(is_row: Bool, take parts: List<(Weight, Layout)>) -> Layout {
  if is_row { :rows(parts) } else { :columns(parts) }
}

// A few pixels often fill a box exactly, and many make the sizes outgrow an Int.
pub type Several = Int where 1 <= it <= 12
pub type Fixing = weighted | few(Few) | several(Several) | many(FixedSize)

// Builds a layout by making each cut, and then fixes the size of some of its parts.
pub fn fixed_layout_from(cuts: [Cut], fixings: [Fixing], names: [Text]) -> Layout {
  var turn: Size = 0
  with_fixings(layout_from(cuts, names), [Fixing.weighted] + fixings, edit turn)
}

fn with_fixings(layout: Layout, fixings: [Fixing], edit turn: Size) -> Layout {
  var parts = parts_of(layout)
  for edit part in parts {
    turn += 1
    match fixings[turn % fixings.size] {
      :weighted => {}
      :few(n) => part.0 = :pixels(n)
      :several(n) => part.0 = :pixels(n)
      :many(n) => part.0 = :pixels(n)
    }

    part.1 = with_fixings(part.1, fixings, edit turn)
  }

  match layout {
    :rows(_) => :sized_rows(parts)
    :columns(_) => :sized_columns(parts)
    else => layout
  }
}

pub fn numbered(count: Size) -> List<Text> { List.filled_by(count, i => "r{i}") }

// With few names and widths, regions often come and go, and breakpoints are often neighbors.
pub const few_names: List<Text> = ["a", "b", "c", "d", "e"]

pub type Narrow = Int where 1 <= it <= 6
pub type Cuts = List<Cut> where it.size <= 8

pub fn page_from(base: Cuts, wider: [(Narrow, Cuts)]) -> Page {
  var breakpoints = List<Breakpoint>()
  for (min_width, cuts) in wider {
    if breakpoints.any(breakpoint => breakpoint.min_width == min_width) { continue }
    breakpoints.push(Breakpoint { min_width, layout: layout_from(cuts, few_names) })
  }

  Page { name: "p", keyboard_order: few_names, base: layout_from(base, few_names), breakpoints }
}

// The same, with some parts fixed. A layout that would be refused is blank.
pub fn fixed_page_from(base: Cuts, wider: [(Narrow, Cuts)], fixings: [Fixing]) -> Page {
  var page = page_from(base, wider)
  page.base = fixed_or_blank(page.base, fixings)
  for edit later in page.breakpoints { later.layout = fixed_or_blank(later.layout, fixings) }
  page
}

fn fixed_or_blank(layout: Layout, fixings: [Fixing]) -> Layout {
  var turn: Size = 0
  fixed = with_fixings(layout, [Fixing.weighted] + fixings, edit turn)
  if is_crowded(fixed) { :empty } else { fixed }
}

const usual_weights: List<Weight> = [1, 1, 1, 2, 3, 9, 33, 67, 999]
const usual_sizes: List<FixedSize> = [1, 2, 16, 64, 99, 100, 159, 160, 160, 319, 320, 400]
const usual_widths: List<gridstyles.Width> = [1, 319, 320, 321, 400, 720, 1200]

// A page whose sizes are near those of real screens. A layout that would be refused is blank.
pub fn life_size_page(edit rng: random.Rng) -> Page {
  keyboard_order = numbered(27)
  base = life_size_layout(edit rng)
  min_width = usual_widths[rng.below(usual_widths.size)]
  breakpoints = [Breakpoint { min_width, layout: life_size_layout(edit rng) }]
  Page { name: "p", keyboard_order, base, breakpoints }
}

fn life_size_layout(edit rng: random.Rng) -> Layout {
  var names = numbered(27)
  rng.shuffle(edit names)
  layout = life_size_box(3, edit names, edit rng)
  if is_crowded(layout) { :empty } else { layout }
}

fn life_size_box(splits: Size, edit names: List<Text>, edit rng: random.Rng) -> Layout {
  if splits == 0 {
    return if rng.below(5) == 0 { :empty } else { :region(names.remove(0)) }
  }

  var parts = List<(Extent, Layout)>()
  for _ in 0..2 + rng.below(2) {
    extent: Extent = if rng.below(4) == 0 {
      :pixels(usual_sizes[rng.below(usual_sizes.size)])
    } else {
      :weight(usual_weights[rng.below(usual_weights.size)])
    }

    parts.push((extent, life_size_box(rng.below(splits), edit names, edit rng)))
  }

  if rng.below(2) == 0 { :sized_rows(parts) } else { :sized_columns(parts) }
}
