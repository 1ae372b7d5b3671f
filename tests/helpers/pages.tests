// Puts a layout on a page, and reads a page's layouts and warnings.

import gridstyles { Breakpoint, Layout, Page, Reading, Width, styles }
import ./model

// The keyboard visits the regions in the order that the layout names them.
pub fn page_of(base: Layout, reading: Reading = :by_rows) -> Page {
  keyboard_order = model.requested(base).map(region => region.name)
  Page { name: "p", keyboard_order, base, reading }
}

pub fn starting_at(min_width: Width, layout: Layout, reading: Reading = :by_rows) -> Page {
  Page { ..page_of(layout, reading), base: :empty, breakpoints: [Breakpoint { min_width, layout }] }
}

// All of the page's warnings as they print. It expects them to be the same with classes.
pub fn warnings_of(page: Page) -> List<Text> {
  warnings = styles(page).warnings
  expect styles(Page { ..page, selectors: :classes }).warnings == warnings
  warnings.map(warning => "{warning}")
}

// Each of the page's layouts and the width where it starts, from the narrowest to the widest.
pub fn layouts_of(page: Page) -> List<(Int, Layout)> {
  [(0, page.base)] + page.breakpoints
    .sorted_by(later => later.min_width)
    .map(later => (Int(later.min_width), later.layout))
}

pub fn home(base: Layout) -> Page { Page { ..page_of(base), name: "home" } }
pub fn with_classes(page: Page) -> Page { Page { ..page, selectors: :classes } }
