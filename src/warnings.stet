// What a page's author should know about a layout that's valid, but may not serve its users.

part proofs/warnings

import big { Integer }
import ./grid { Grid, Placement }
import ./layout { Layout }
import ./page { Page, FlatLayout, are_in_order, are_listed, are_layouts_of }
import ./warnings/least_screen
import ./warnings/squeezed { Squeezing }
import ./warnings/stretched { Stretching }

// CSS only asks browsers to handle this many lines, and lets them pile up whatever lies beyond.
const portable_lines = 10_000

// Both lists have just the regions that the layout shows. A `min_width` of 0 is the base layout.
pub data OrderMismatch { min_width: Int, visual: List<Text>, keyboard: List<Text> }

// The layout that starts at `min_width` needs a container that's `smallest_width` wide.
pub data Overflow { min_width: Int, smallest_width: Integer }

pub type Warning =
  | out_of_order(OrderMismatch)
  | too_many_tracks(Int)  // Holds the layout's min_width.
  | too_wide(Overflow)
  | stretched(Stretching)
  | squeezed(Squeezing)

Warning is Shown {
  fn text(self) -> LogLine {
    match self {
      :out_of_order(OrderMismatch { min_width, visual, keyboard }) => {
        "the layout from {min_width}px shows {visual}, but a keyboard visits {keyboard}"
      }
      :too_many_tracks(min_width) => {
        limit: LogLine = "the {portable_lines} grid lines that every browser can place"
        "the layout from {min_width}px has more than {limit}"
      }
      :too_wide(Overflow { min_width, smallest_width }) => {
        "the layout from {min_width}px scrolls sideways, since it needs {smallest_width}px"
      }
      :stretched(found) => stretched.sentence(found)
      :squeezed(found) => squeezed.sentence(found)
    }
  }
}

spec fn width_of(warning: Warning) -> Int {
  match warning {
    :out_of_order(mismatch) => mismatch.min_width
    :too_many_tracks(min_width) => min_width
    :too_wide(overflow) => overflow.min_width
    :stretched(stretching) => stretching.min_width
    :squeezed(squeezing) => squeezing.min_width
  }
}

// How many of the page's regions come before this one in the document.
spec fn turn(name: Text, page: Page) -> Int {
  page.keyboard_order.find_where(other => other == name) else page.keyboard_order.size
}

spec fn is_above_or_left(a: Placement, b: Placement) -> Bool {
  a.rows.start < b.rows.start
    or (a.rows.start == b.rows.start and a.columns.start < b.columns.start)
}

// The eye reaches one region before another, and a keyboard reaches them the other way around.
spec fn jumps_back(regions: [Placement], page: Page) -> Bool {
  any i in 0..regions.size {
    any j in 0..regions.size {
      (if page.reading is :by_nesting { i < j } else { is_above_or_left(regions[i], regions[j]) })
        and turn(regions[j].name, page) < turn(regions[i].name, page)
    }
  }
}

// The layout has each kind of warning exactly if it deserves it.
spec fn are_right_about(warnings: [Warning], flat: FlatLayout, page: Page) -> Bool {
  (min_width, grid) = (flat.min_width, flat.grid)
  (any warning in warnings {
    warning is :out_of_order(mismatch) and mismatch.min_width == min_width
  }) == jumps_back(grid.regions, page)
    and (any warning in warnings { warning is :too_many_tracks(at) and at == min_width })
      == (grid.columns.size >= 10_000 or grid.rows.size >= 10_000)
    and (any warning in warnings {
      warning is :too_wide(overflow) and overflow.min_width == min_width
    }) == (grid.smallest_width.value() > 320 and grid.smallest_width.value() > min_width)
    and every warning in warnings {
      if warning is :too_wide(overflow) and overflow.min_width == min_width {
        overflow.smallest_width == grid.smallest_width
      }
    }
    and stretched.is_right_in(warnings, :x, flat)
    and stretched.is_right_in(warnings, :y, flat)
    and squeezed.is_right_in(warnings, flat)
}

spec fn cover(warnings: [Warning], min_width: Int, layout: Layout, page: Page) -> Bool {
  any flat: FlatLayout {
    flat.is_of(min_width, layout) and are_right_about(warnings, flat, page)
  }
}

// Each layout has the warnings that it deserves, and there are no others.
pub spec fn are_right_for(warnings: [Warning], page: Page) -> Bool {
  cover(warnings, 0, page.base, page)
    and (every breakpoint in page.breakpoints {
      cover(warnings, breakpoint.min_width, breakpoint.layout, page)
    })
    and every warning in warnings {
      width_of(warning) == 0
        or any breakpoint in page.breakpoints { breakpoint.min_width == width_of(warning) }
    }
}

pub fn for_page(page: Page, layouts: [FlatLayout]) -> List<Warning> {
  proved require are_in_order(layouts),
    are_layouts_of(layouts, page),
    are_listed(layouts, page.keyboard_order)
  claim are_right_for(result, page)

  var warnings = List<Warning>()
  for at, flat in layouts {
    invariant every done in layouts[..at] { are_right_about(warnings, done, page) }

    invariant every warning in warnings {
      any done in layouts[..at] { done.min_width == width_of(warning) }
    }

    warnings.append(for_layout(page, flat))
  }

  warnings
}

fn for_layout(page: Page, flat: FlatLayout) -> List<Warning> {
  proved require flat.grid.has_separate_regions(), flat.grid.has_distinct_names()
  proved require are_listed([flat], page.keyboard_order), flat.can_be_measured()
  claim every warning in result { width_of(warning) == flat.min_width }
  claim are_right_about(result, flat, page)

  var warnings = List<Warning>()
  visual = visual_order(flat.grid, page)

  // A keyboard skips the regions that are hidden.
  keyboard = page.keyboard_order.filter(name => flat.placements.has(name))
  proof keyboard_keeps_order(page.keyboard_order.size, page, flat)
  proof orders_agree(visual, keyboard, page)
  if visual != keyboard {
    warnings.push(:out_of_order(OrderMismatch { min_width: flat.min_width, visual, keyboard }))
  }

  if max(flat.grid.columns.size, flat.grid.rows.size) + 1 > portable_lines {
    warnings.push(:too_many_tracks(flat.min_width))
  }

  smallest_width = flat.grid.smallest_width
  if smallest_width.compare(least_screen.size_along(:x, flat)) > 0 {
    warnings.push(:too_wide(Overflow { min_width: flat.min_width, smallest_width }))
  }

  if stretched.find(:x, flat) is some(width) { warnings.push(:stretched(width)) }
  if stretched.find(:y, flat) is some(height) { warnings.push(:stretched(height)) }
  if squeezed.find(flat) is some(squeezing) { warnings.push(:squeezed(squeezing)) }

  warnings
}

fn visual_order(grid: Grid, page: Page) -> List<Text> {
  proved require grid.has_separate_regions(), grid.has_distinct_names()
  proved require every region in grid.regions { page.keyboard_order.has(region.name) }
  claim every region in grid.regions { result.has(region.name) }
  claim every name in result {
    any region in grid.regions { region.name == name }
  }

  claim follows_keyboard(result, page) != jumps_back(grid.regions, page)

  regions = match page.reading {
    :by_rows => grid.regions.sorted_by(region => (region.rows.start, region.columns.start))
    :by_nesting => copy grid.regions
  }

  regions.map(region => region.name)
}
