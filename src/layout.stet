// A layout as its author describes it: boxes that are split into rows and columns.

part proofs/layout

import big { Integer }
import ./requests {
  Request, have_distinct_names, is_too_deep, nests_within, requested, requested_by_first, tree_of,
}
import ./whole

// A part's proportion of what the fixed parts leave of its box. Parts of 1 and 3 get a quarter and
// three quarters.
pub type Weight = Int where it >= 1

// A size in CSS pixels, which a part keeps however large the container is.
pub type FixedSize = Int where it >= 1

// How much of its box a part takes: a height in rows, and a width in columns.
pub type Extent = pixels(FixedSize) | weight(Weight)

pub type Layout =
  | region(Text)
  | empty                               // Takes up its share, and shows nothing.
  | rows(List<(Weight, Layout)>)        // From top to bottom.
  | columns(List<(Weight, Layout)>)     // From left to right.
  | sized_rows(List<(Extent, Layout)>)  // The same, where any part may have a fixed size.
  | sized_columns(List<(Extent, Layout)>)

pub type Axis = x | y

// A layout that has been checked, with all of its splits written in one way.
pub type Tree = region(Text) | empty | split(Axis, List<(Extent, Tree)>)

pub fn total_weight(parts: [(Extent, Tree)]) -> Integer {
  claim result.value() == requests.weight_of(parts)

  var total = whole.zero()
  for (extent, _) in parts {
    if extent is :weight(weight) { total = total.add_int(weight) }
  }

  total
}

pub fn total_pixels(parts: [(Extent, Tree)]) -> Integer {
  claim result.value() == requests.pixels_of(parts)

  var total = whole.zero()
  for (extent, _) in parts {
    if extent is :pixels(size) { total = total.add_int(size) }
  }

  total
}

pub type LayoutError = repeated_region(Text) | too_deep | no_room

LayoutError is Shown {
  fn text(self) -> LogLine {
    match self {
      :repeated_region(name) => "the region {in_quotes(name)} appears more than once"
      :too_deep => "boxes are nested more than {max_nesting} deep"
      :no_room => "a box that doesn't grow with the container has no room for all of its parts"
    }
  }
}

// Text that begins a LogLine is always quoted. Further on, a plain word would blend into the
// sentence.
pub fn in_quotes(name: Str) -> LogLine { "{name}" }

// Layouts are walked by recursion, and this keeps one that comes from outside within the stack.
pub const max_nesting = 1_000

// Fails if the layout repeats a name, or is too deep to walk.
pub fn check(layout: Layout) -> Tree fails LayoutError {
  claim if succeeds { result == tree_of(layout) }
  claim if succeeds { have_distinct_names(requested(layout)) }
  claim if have_distinct_names(requested(layout)) { succeeds or fails :too_deep }
  claim never fails :no_room
  claim if is_too_deep(layout) { fails } else { never fails :too_deep }

  var seen = Set<Text>()
  check_box(layout, max_nesting, edit seen)
}

fn check_box(layout: Layout, levels_left: Size, edit seen: Set<Text>) -> Tree fails LayoutError {
  claim if succeeds { result == tree_of(layout) }
  claim if succeeds {
    are_new(requested(layout), old seen) and joins(requested(layout), old seen, seen)
  }

  claim if are_new(requested(layout), old seen) { succeeds or fails :too_deep }
  claim never fails :no_room
  claim if nests_within(levels_left, layout) { never fails :too_deep } else { fails }
  decreases levels_left

  if levels_left == 0 { fail LayoutError.too_deep }

  if layout is :empty { return :empty }
  if layout is :region(name) {
    if seen.has(name) { fail LayoutError.repeated_region(name) }
    seen.add(name)
    return :region(name)
  }

  axis: Axis = if layout is :rows(_) | :sized_rows(_) { :y } else { :x }
  spec all = requests.parts_of(layout)
  prove all.size == layout.part_count() and tree_of(layout) == :split(axis, all)
  prove requested(layout) == requested_by_first(all.size, all, axis)
  var parts = List<(Extent, Tree)>()
  for at in 0..layout.part_count() {
    invariant parts.size == at and every i in 0..at { parts[i] == all[i] }
    invariant are_new(requested_by_first(at, all, axis), old seen)
    invariant joins(requested_by_first(at, all, axis), old seen, seen)
    invariant every done in 0..at { nests_within(levels_left - 1, layout.part(done).1) }

    (extent, part) = layout.part(at)
    prove all[at] == (extent, tree_of(part))
    proof requests.first_parts_come_first(at + 1, all.size, all, axis)
    spec before = requested_by_first(at, all, axis)
    prove every i, request in requested(part) {
      requested(layout)[before.size + i].name == request.name
    }

    prove every i, request in before { requested(layout)[i].name == request.name }
    prove if are_new(requested(layout), old seen) { are_new(requested(part), seen) }
    prove every request in before { seen.has(request.name) }
    prove every name in old seen { seen.has(name) }
    parts.push((extent, check_box(part, levels_left - 1, edit seen)))
    proof still_new(before, requested(part), requested_by_first(at + 1, all, axis), old seen)
  }

  :split(axis, parts)
}

fn Layout.part_count(self) -> Size {
  match self {
    :region(_) | :empty => 0
    :rows(parts) | :columns(parts) => parts.size
    :sized_rows(parts) | :sized_columns(parts) => parts.size
  }
}

fn Layout.part(self, at: Size) -> (Extent, read Layout) {
  require at < @part_count()

  match self {
    :region(_) | :empty => panic("only a split has parts")
    :rows(parts) | :columns(parts) => (:weight(parts[at].0), parts[at].1)
    :sized_rows(parts) | :sized_columns(parts) => (parts[at].0, parts[at].1)
  }
}
