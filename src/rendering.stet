// What a browser makes of a list of declarations. It's only used by claims, and shares no code with
// what they judge.

import big { Integer }
import ./declarations { Declaration, Element, Property, Value }
import ./grid { Grid, Tracks }
import ./layout { Layout }
import ./page { Page }

pub spec fn sets(
  declaration: Declaration,
  element: Element,
  property: Property,
  width: Int,
) -> Bool {
  declaration.element == element
    and declaration.property == property
    and declaration.widths.start <= width
    and if declaration.widths.end is some(end) { width < end }
}

// Of the declarations that apply at a width, the last one wins.
pub spec fn value_at(
  width: Int,
  sheet: [Declaration],
  element: Element,
  property: Property,
) -> Value? {
  last = sheet.last() else return none
  if sets(last, element, property, width) { return last.value }
  value_at(width, sheet[..sheet.size - 1], element, property)
}

spec fn are_tracks(value: Value?, tracks: Tracks) -> Bool {
  value is some(:tracks(declared))
    and declared.proportions == tracks.proportions
    and declared.offsets == tracks.offsets
}

// A size above 0 is the minimum. For one of 0, the sheet leaves the page's own styles alone.
spec fn is_minimum(value: Value?, smallest: Integer) -> Bool {
  if smallest.value() > 0 {
    value is some(:pixels(size)) and size.value() == smallest.value()
  } else {
    value is none
  }
}

// The container has this grid's tracks and minimums. The grid's regions are in their places, with
// their own `display`, and the page's other regions are hidden.
pub spec fn draws(sheet: [Declaration], width: Int, grid: Grid, names: [Text]) -> Bool {
  value_at(width, sheet, :container, :display) == :grid
    and are_tracks(value_at(width, sheet, :container, :template_columns), grid.tracks_on(:x))
    and are_tracks(value_at(width, sheet, :container, :template_rows), grid.tracks_on(:y))
    and is_minimum(value_at(width, sheet, :container, :min_width), grid.smallest_width)
    and is_minimum(value_at(width, sheet, :container, :min_height), grid.smallest_height)
    and (every region in grid.regions {
      value_at(width, sheet, :region(region.name), :display) is none
        and value_at(width, sheet, :region(region.name), :column) == :span(region.columns)
        and value_at(width, sheet, :region(region.name), :row) == :span(region.rows)
    })
    and every name in names {
      if not (any region in grid.regions { region.name == name }) {
        value_at(width, sheet, :region(name), :display) == :hidden
      }
    }
}

pub spec fn shows(sheet: [Declaration], width: Int, layout: Layout, names: [Text]) -> Bool {
  any grid: Grid {
    grid.is_flattened(layout) and draws(sheet, width, grid, names)
  }
}

// A layout that starts at `start` lasts until the next breakpoint.
pub spec fn lasts(page: Page, start: Int, width: Int) -> Bool {
  start <= width and every next in page.breakpoints { not (start < next.min_width <= width) }
}

// Every width shows its own layout. Breakpoints are whole numbers, so a fractional width is like
// the whole one below it.
pub spec fn shows_each_layout(sheet: [Declaration], page: Page) -> Bool {
  every width: Int {
    (if lasts(page, 0, width) { shows(sheet, width, page.base, page.keyboard_order) })
      and every breakpoint in page.breakpoints {
        if lasts(page, breakpoint.min_width, width) {
          shows(sheet, width, breakpoint.layout, page.keyboard_order)
        }
      }
  }
}

// Each declaration changes something where it starts, none places a hidden region, and no two set
// the same thing at the same breakpoint.
pub spec fn has_only_changes(sheet: [Declaration]) -> Bool {
  (every declaration in sheet { is_news(declaration, sheet) }) and have_no_repeats(sheet)
}

pub spec fn is_news(declaration: Declaration, sheet: [Declaration]) -> Bool {
  start = declaration.widths.start
  value_at(start - 1, sheet, declaration.element, declaration.property) != declaration.value
    and value_at(start, sheet, declaration.element, declaration.property) == declaration.value
    and (declaration.value is :hidden
      or value_at(start, sheet, declaration.element, :display) != :hidden)
}

pub spec fn have_no_repeats(sheet: [Declaration]) -> Bool {
  sheet.all_distinct(
    declaration => (declaration.widths.start, declaration.element, declaration.property)
  )
}

// Nothing is styled but the container and the regions with these names. One element may be a region
// of this grid and the container of another, so neither is given the other's properties.
pub spec fn styles_only(sheet: [Declaration], names: [Text]) -> Bool {
  every declaration in sheet {
    match declaration.element {
      :container => declaration.property is :display | :template_columns | :template_rows
        | :min_width | :min_height
      :region(name) => names.has(name) and declaration.property is :display | :column | :row
    }
  }
}
