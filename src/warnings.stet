// What a page's author should know about a layout that's valid, but may not serve its users.
//
// Each kind of warning has a module in warnings/, and they all have the same shape:
// - `is_deserved` is the rule for when a layout gets the warning.
// - `describes` is the rule for what the warning holds, where that's claimed.
// - `is_right_in` says that a list of warnings keeps those rules for one layout.
// - `find` is the code, which returns what the warning holds, or none.
// - `sentence` is how it prints.

import ./layout { Layout }
import ./page { FlatLayout, Page, are_in_order, are_layouts_of, are_listed }
import ./warnings/out_of_order { OrderMismatch }
import ./warnings/squeezed { Squeezing }
import ./warnings/stretched { Stretching }
import ./warnings/too_many_tracks
import ./warnings/too_wide { Overflow }

pub type Warning =
  | out_of_order(OrderMismatch)
  | too_many_tracks(Int)  // Holds the layout's min_width.
  | too_wide(Overflow)
  | stretched(Stretching)
  | squeezed(Squeezing)

Warning is Shown {
  fn text(self) -> LogLine {
    match self {
      :out_of_order(found) => out_of_order.sentence(found)
      :too_many_tracks(found) => too_many_tracks.sentence(found)
      :too_wide(found) => too_wide.sentence(found)
      :stretched(found) => stretched.sentence(found)
      :squeezed(found) => squeezed.sentence(found)
    }
  }
}

spec fn width_of(warning: Warning) -> Int {
  match warning {
    :out_of_order(mismatch) => mismatch.min_width
    :too_many_tracks(min_width) => min_width
    :too_wide(overflow) => overflow.min_width
    :stretched(stretching) => stretching.min_width
    :squeezed(squeezing) => squeezing.min_width
  }
}

// The layout has each kind of warning exactly if it deserves it.
spec fn are_right_about(warnings: [Warning], flat: FlatLayout, page: Page) -> Bool {
  out_of_order.is_right_in(warnings, flat, page)
    and too_many_tracks.is_right_in(warnings, flat)
    and too_wide.is_right_in(warnings, flat)
    and stretched.is_right_in(warnings, :x, flat)
    and stretched.is_right_in(warnings, :y, flat)
    and squeezed.is_right_in(warnings, flat)
}

spec fn cover(warnings: [Warning], min_width: Int, layout: Layout, page: Page) -> Bool {
  any flat: FlatLayout {
    flat.is_of(min_width, layout) and are_right_about(warnings, flat, page)
  }
}

// Each layout has the warnings that it deserves, and there are no others.
pub spec fn are_right_for(warnings: [Warning], page: Page) -> Bool {
  cover(warnings, 0, page.base, page)
    and (every breakpoint in page.breakpoints {
      cover(warnings, breakpoint.min_width, breakpoint.layout, page)
    })
    and every warning in warnings {
      width_of(warning) == 0
        or any breakpoint in page.breakpoints { breakpoint.min_width == width_of(warning) }
    }
}

pub fn for_page(page: Page, layouts: [FlatLayout]) -> List<Warning> {
  proved require are_in_order(layouts),
    are_layouts_of(layouts, page),
    are_listed(layouts, page.keyboard_order)
  claim are_right_for(result, page)

  var warnings = List<Warning>()
  for at, flat in layouts {
    invariant every done in layouts[..at] { are_right_about(warnings, done, page) }

    invariant every warning in warnings {
      any done in layouts[..at] { done.min_width == width_of(warning) }
    }

    warnings.append(for_layout(page, flat))
  }

  warnings
}

fn for_layout(page: Page, flat: FlatLayout) -> List<Warning> {
  proved require flat.can_be_measured(), flat.grid.has_distinct_names()
  proved require are_listed([flat], page.keyboard_order)
  claim every warning in result { width_of(warning) == flat.min_width }
  claim are_right_about(result, flat, page)

  var warnings = List<Warning>()
  if out_of_order.find(flat, page) is some(found) { warnings.push(:out_of_order(found)) }
  if too_many_tracks.find(flat) is some(found) { warnings.push(:too_many_tracks(found)) }
  if too_wide.find(flat) is some(found) { warnings.push(:too_wide(found)) }
  if stretched.find(:x, flat) is some(found) { warnings.push(:stretched(found)) }
  if stretched.find(:y, flat) is some(found) { warnings.push(:stretched(found)) }
  if squeezed.find(flat) is some(found) { warnings.push(:squeezed(found)) }
  warnings
}
