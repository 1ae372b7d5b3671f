// Flattens nested rows, columns and named regions into a CSS grid.

pub module

must only panic explicitly

import ./src/declarations { Declaration }
import ./src/grid
import ./src/layout as layouts
import ./src/page as pages
import ./src/rendering
import ./src/requests { have_distinct_names, is_crowded, is_too_deep, requested }
import ./src/stylesheet
import ./src/warnings
import ./src/warnings/out_of_order
import ./src/warnings/squeezed
import ./src/warnings/stretched
import ./src/warnings/too_wide

pub type Layout = layouts.Layout
pub type Weight = layouts.Weight
pub type FixedSize = layouts.FixedSize
pub type Extent = layouts.Extent
pub type LayoutError = layouts.LayoutError

pub type Page = pages.Page
pub type Breakpoint = pages.Breakpoint
pub type Width = pages.Width
pub type Reading = pages.Reading
pub type Selectors = pages.Selectors
pub type PageError = pages.PageError

pub type Warning = warnings.Warning
pub type OrderMismatch = out_of_order.OrderMismatch
pub type Overflow = too_wide.Overflow
pub type Stretching = stretched.Stretching
pub type Axis = layouts.Axis
pub type Squeezing = squeezed.Squeezing
pub type SqueezedRegion = squeezed.SqueezedRegion

pub type Grid = grid.Grid
pub type Offsets = grid.Offsets
pub type Placement = grid.Placement
pub type Span = grid.Span

pub data Styles {
  css: Text,
  warnings: List<Warning>,  // From the narrowest layout to the widest.
}

// Returns the stylesheet for a page: its base styles, and what changes at each breakpoint.
pub fn styles(page: Page) -> Styles fails PageError {
  // The CSS spells some declarations, which show each width's layout, and say nothing more.
  claim if succeeds {
    any sheet: List<Declaration> {
      stylesheet.write(page.selectors, page.name, sheet) returns _
        and result.css == stylesheet.write(page.selectors, page.name, sheet)
        and rendering.shows_each_layout(sheet, page)
        and rendering.has_only_changes(sheet)
        and rendering.styles_only(sheet, page.keyboard_order)
    }
  }

  // A page with a mistake is refused, and one without is refused exactly if it's too deep.
  claim if pages.is_valid(page) { succeeds or fails :bad_layout(_, :too_deep) } else { fails }
  claim if pages.has_too_deep_layout(page) { fails } else { never fails :bad_layout(_, :too_deep) }

  claim if succeeds { warnings.are_right_for(result.warnings, page) }

  layouts = pages.flat_layouts_of(page)
  sheet = declarations.declare(page.keyboard_order, layouts)
  Styles {
    css: stylesheet.write(page.selectors, page.name, sheet),
    warnings: warnings.for_page(page, layouts),
  }
}

// Returns the grid with the fewest tracks that gives every region exactly its share.
pub fn flatten(layout: Layout) -> Grid fails LayoutError {
  claim if succeeds {
    result.has_distinct_names() and result.has_separate_regions()
  }

  claim if succeeds {
    result.is_exactly(layout) and result.has_smallest_size(layout)
  }

  claim if succeeds { result.has_no_spare_tracks() and result.is_in_lowest_terms() }
  claim if have_distinct_names(requested(layout)) and not is_crowded(layout) {
    succeeds or fails :too_deep
  }

  claim if is_too_deep(layout) { fails } else { never fails :too_deep }
  claim if is_crowded(layout) { fails } else { never fails :no_room }

  grid.flatten(layout).grid
}
