// Puts a layout on a page, and reads a page's layouts and warnings.

import gridstyles { Breakpoint, Layout, Page, Width, styles }
import ./model

// The keyboard visits the regions in the order that the layout names them.
pub fn page_of(base: Layout) -> Page {
  Page { name: "p", keyboard_order: model.requested(base).map(region => region.name), base }
}

pub fn starting_at(min_width: Width, layout: Layout) -> Page {
  Page { ..page_of(layout), base: :empty, breakpoints: [Breakpoint { min_width, layout }] }
}

// All of the page's warnings if it's read by nesting, which have to be the same with classes.
pub fn warnings_of(page: Page) -> List<Text> {
  warnings = styles(Page { ..page, reading: :by_nesting }).warnings
  expect styles(Page { ..page, reading: :by_nesting, selectors: :classes }).warnings == warnings
  warnings.map(warning => "{warning}")
}

// Each of the page's layouts and the width where it starts, from the narrowest to the widest.
pub fn layouts_of(page: Page) -> List<(Int, Layout)> {
  [(0, page.base)] + page.breakpoints
    .sorted_by(later => later.min_width)
    .map(later => (Int(later.min_width), later.layout))
}
