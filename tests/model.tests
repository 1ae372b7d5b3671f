// What a layout asks for, worked out from the spec's words with plain fractions, and a way to
// generate layouts and pages. It calls none of the package's functions.

import big { Integer }
import gridstyles { Breakpoint, Layout, Page, Weight }

// Always in lowest terms, so that == compares values.
pub data Fraction { top: Integer, bottom: Integer }

pub fn fraction(top: Integer, bottom: Integer) -> Fraction {
  common = top.magnitude.gcd(bottom.magnitude).to_integer()
  lowered_top = top.div_rem_floor(common) else panic("no denominator")
  lowered_bottom = bottom.div_rem_floor(common) else panic("no denominator")
  Fraction { top: lowered_top.quotient, bottom: lowered_bottom.quotient }
}

pub fn whole(n: Int) -> Fraction { fraction(Integer.from_int(n), Integer.from_int(1)) }

pub fn Fraction.plus(self, other: Fraction) -> Fraction {
  fraction(@top.mul(other.bottom).add(other.top.mul(@bottom)), @bottom.mul(other.bottom))
}

pub fn Fraction.times(self, other: Fraction) -> Fraction {
  fraction(@top.mul(other.top), @bottom.mul(other.bottom))
}

pub fn Fraction.over(self, other: Fraction) -> Fraction {
  fraction(@top.mul(other.bottom), @bottom.mul(other.top))
}

pub fn Fraction.is_below(self, other: Fraction) -> Bool {
  @top.mul(other.bottom).compare(other.top.mul(@bottom)) < 0
}

// A stretch of one side, in fractions of the whole container.
pub data Share { offset: Fraction, size: Fraction }
pub data Seen { name: Text, x: Share, y: Share }

fn total(sizes: [Fraction]) -> Fraction {
  var sum = whole(0)
  for size in sizes { sum = sum.plus(size) }
  sum
}

// The share that sizes[start..end] have of all the sizes.
pub fn share_of(sizes: [Fraction], start: Int, end: Int) -> Share {
  all = total(sizes)
  Share { offset: total(sizes[..start]).over(all), size: total(sizes[start..end]).over(all) }
}

fn Share.inside(self, outer: Share) -> Share {
  Share { offset: outer.offset.plus(@offset.times(outer.size)), size: @size.times(outer.size) }
}

pub fn requested(layout: Layout) -> List<Seen> {
  all = Share { offset: whole(0), size: whole(1) }
  match layout {
    :region(name) => [Seen { name, x: all, y: all }]
    :empty => []
    :rows(parts) | :columns(parts) => {
      weights = parts.map(part => whole(part.0))
      var shown = List<Seen>()
      for i, (_, part) in parts {
        share = share_of(weights, i, i + 1)
        for inner in requested(part) {
          shown.push(
            if layout is :rows(_) {
              Seen { ..inner, y: inner.y.inside(share) }
            } else {
              Seen { ..inner, x: inner.x.inside(share) }
            }
          )
        }
      }

      shown
    }
    else => panic("the model has no sized splits")
  }
}

// Small weights make lines coincide, and large ones make the numbers outgrow an Int.
pub type Few = Int where 1 <= it <= 3
pub type Proportion = few(Few) | many(Weight)

// One edit in a page builder: split the box that's reached by `path`, and put a new one beside it.
pub data Cut { path: u8, is_row: Bool, weight: Proportion, name: u8 }

// Builds a layout by making each cut. A new box is empty if its name is already in use.
pub fn layout_from(cuts: [Cut], names: [Text]) -> Layout {
  var layout = Layout.empty, used = Set<Text>()
  for i, cut in cuts {
    name = names[Int(cut.name) % names.size]
    added: Layout = if used.has(name) { :empty } else { :region(name) }
    used.add(name)
    layout = if i == 0 { added } else { with_cut(layout, cut, cut.path, added) }
  }

  layout
}

fn with_cut(layout: Layout, cut: Cut, path: Int, added: Layout) -> Layout {
  weight: Weight = match cut.weight {
    :few(n) => n
    :many(n) => n
  }

  match layout {
    :region(_) | :empty => split(cut.is_row, [(1, layout), (weight, added)])
    :rows(parts) | :columns(parts) => {
      var edited = copy parts
      at = path % (parts.size + 1)
      if at == parts.size {
        edited.push((weight, added))
      } else {
        edited[at].1 = with_cut(parts[at].1, cut, path / (parts.size + 1), added)
      }

      split(layout is :rows(_), edited)
    }
    else => panic("cuts make no sized splits")
  }
}

fn split(is_row: Bool, take parts: List<(Weight, Layout)>) -> Layout {
  if is_row { :rows(parts) } else { :columns(parts) }
}

pub fn numbered(count: Size) -> List<Text> { List.filled_by(count, i => "r{i}") }

// With few names and widths, regions often come and go, and breakpoints are often neighbors.
pub const few_names: List<Text> = ["a", "b", "c", "d", "e"]

pub type Narrow = Int where 1 <= it <= 6
pub type Cuts = List<Cut> where it.size <= 8

pub fn page_from(base: Cuts, wider: [(Narrow, Cuts)]) -> Page {
  var breakpoints = List<Breakpoint>()
  for (min_width, cuts) in wider {
    if breakpoints.any(breakpoint => breakpoint.min_width == min_width) { continue }
    breakpoints.push(Breakpoint { min_width, layout: layout_from(cuts, few_names) })
  }

  Page { name: "p", keyboard_order: few_names, base: layout_from(base, few_names), breakpoints }
}
