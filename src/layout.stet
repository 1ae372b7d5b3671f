// A layout as its author describes it: boxes that are split into rows and columns.

import ./requests { Request, have_distinct_names, requested, requested_by_first }

// A part's proportion of the box that it's in. Parts of 1 and 3 get a quarter and three quarters.
pub type Weight = Int where it >= 1

pub type Layout =
  | region(Text)
  | empty                            // Takes up its share, and shows nothing.
  | rows(List<(Weight, Layout)>)     // From top to bottom.
  | columns(List<(Weight, Layout)>)  // From left to right.

pub type LayoutError = repeated_region(Text) | too_deep

LayoutError is Shown {
  fn text(self) -> Text {
    match self {
      :repeated_region(name) => "the region \"{name}\" appears more than once"
      :too_deep => "boxes are nested more than {max_nesting} deep"
    }
  }
}

// Layouts are walked by recursion, and this keeps one that comes from outside within the stack.
pub const max_nesting = 1_000

// Fails if the layout can't be made into a grid.
pub fn check(layout: Layout) fails LayoutError {
  claim if succeeds { have_distinct_names(requested(layout)) }

  var seen = Set<Text>()
  check_names(layout, edit seen) catch TooDeep(_) { fail LayoutError.too_deep }
}

fn check_names(layout: Layout, edit seen: Set<Text>) {
  max_depth max_nesting
  claim if succeeds { are_new(requested(layout), old seen, seen) }

  match layout {
    :region(name) => {
      if seen.has(name) { fail LayoutError.repeated_region(name) }
      seen.add(name)
    }
    :empty => {}
    :rows(parts) | :columns(parts) => for at, (_, part) in parts {
      invariant are_new(requested_by_first(at, parts, layout is :rows(_)), old seen, seen)

      check_names(part, edit seen)
    }
  }
}

// The names all differ, and have joined those that had been seen before.
spec fn are_new(asked: [Request], before: Set<Text>, after: Set<Text>) -> Bool {
  have_distinct_names(asked)
    and (every request in asked { after.has(request.name) and not before.has(request.name) })
    and every name in before { after.has(name) }
}
