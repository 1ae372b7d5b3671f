// A layout as its author describes it: boxes that are split into rows and columns.

part proofs/layout

import ./requests {
  Request, have_distinct_names, is_too_deep, nests_within, requested, requested_by_first,
}

// A part's proportion of the box that it's in. Parts of 1 and 3 get a quarter and three quarters.
pub type Weight = Int where it >= 1

pub type Layout =
  | region(Text)
  | empty                            // Takes up its share, and shows nothing.
  | rows(List<(Weight, Layout)>)     // From top to bottom.
  | columns(List<(Weight, Layout)>)  // From left to right.

pub type LayoutError = repeated_region(Text) | too_deep

LayoutError is Shown {
  fn text(self) -> LogLine {
    match self {
      :repeated_region(name) => "the region {in_quotes(name)} appears more than once"
      :too_deep => "boxes are nested more than {max_nesting} deep"
    }
  }
}

// Text that begins a LogLine is always quoted. Further on, a plain word would blend into the
// sentence.
pub fn in_quotes(name: Str) -> LogLine { "{name}" }

// Layouts are walked by recursion, and this keeps one that comes from outside within the stack.
pub const max_nesting = 1_000

// Fails if the layout can't be made into a grid.
pub fn check(layout: Layout) fails LayoutError {
  claim if succeeds { have_distinct_names(requested(layout)) }
  claim if have_distinct_names(requested(layout)) { succeeds or fails :too_deep }
  claim if is_too_deep(layout) { fails } else { never fails :too_deep }

  var seen = Set<Text>()
  check_box(layout, max_nesting, edit seen)
}

fn check_box(layout: Layout, levels_left: Size, edit seen: Set<Text>) fails LayoutError {
  claim if succeeds {
    are_new(requested(layout), old seen) and joins(requested(layout), old seen, seen)
  }

  claim if are_new(requested(layout), old seen) { succeeds or fails :too_deep }
  claim if nests_within(levels_left, layout) { never fails :too_deep } else { fails }
  decreases levels_left

  if levels_left == 0 { fail LayoutError.too_deep }

  match layout {
    :region(name) => {
      if seen.has(name) { fail LayoutError.repeated_region(name) }
      seen.add(name)
    }
    :empty => {}
    :rows(parts) | :columns(parts) => for at, (_, part) in parts {
      invariant are_new(requested_by_first(at, parts, layout is :rows(_)), old seen)
      invariant joins(requested_by_first(at, parts, layout is :rows(_)), old seen, seen)
      invariant every done in parts[..at] { nests_within(levels_left - 1, done.1) }

      proof requests.first_parts_come_first(at + 1, parts.size, parts, layout is :rows(_))
      spec before = requested_by_first(at, parts, layout is :rows(_))
      prove every i, request in requested(part) {
        requested(layout)[before.size + i].name == request.name
      }

      prove every i, request in before { requested(layout)[i].name == request.name }
      prove if are_new(requested(layout), old seen) { are_new(requested(part), seen) }
      prove every request in before { seen.has(request.name) }
      prove every name in old seen { seen.has(name) }
      check_box(part, levels_left - 1, edit seen)
      proof still_new(
        before,
        requested(part),
        requested_by_first(at + 1, parts, layout is :rows(_)),
        old seen,
      )
    }
  }
}
