// Decides what a page's stylesheet declares, and in what order. stylesheet.stet spells it.

part proofs/declarations

import big { Integer }
import ./cascade
import ./grid { Offsets, Span }
import ./page { Pixels, Screen, are_in_order, are_listed, has_reached }
import ./rendering {
  draws, has_only_changes, have_no_repeats, is_news, sets, styles_only, value_at,
}

// From `start` pixels up to, but not including, `end`. Without an end, it covers all wider screens.
pub data Widths { start: Pixels, end: Pixels? }

pub type Element = container | region(Text)

pub table Property | css: Str {
  display          | "display"
  template_columns | "grid-template-columns"
  template_rows    | "grid-template-rows"
  min_width        | "min-width"
  min_height       | "min-height"
  column           | "grid-column"
  row              | "grid-row"
}

pub data Tracks { proportions: List<Integer>, offsets: Offsets }

// Each region has some of these for every screen, so the large cases are boxed to keep them small.
pub type Value = grid | hidden | tracks(Box<Tracks>) | pixels(Box<Integer>) | span(Span)

pub data Declaration { widths: Widths, element: Element, property: Property, value: Value }

// Returns the base styles and the overrides for a page whose regions have these names.
pub fn declare(names: [Text], screens: [Screen]) -> List<Declaration> {
  proved require are_in_order(screens), are_listed(screens, names)
  claim every width: Int {
    every at in 0..screens.size {
      if has_reached(width, at + 1, screens) { draws(result, width, screens[at].grid, names) }
    }
  }

  claim has_only_changes(result) and styles_only(result, names)

  var sheet = container_declarations(screens)
  for at, name in names {
    invariant are_called_for(sheet, screens) and is_complete(sheet, screens, names[..at])
    invariant have_no_repeats(sheet) and styles_only(sheet, names[..at])

    sheet.append(region_declarations(name, screens))
  }

  // A wider screen's overrides have to come later in order to win. The sort is stable, so each
  // element's declarations stay together.
  sheet.sort_by(declaration => declaration.widths.rank())

  // The sheet has each change that's needed and no other, in order, so the right one always wins.
  prove are_narrowest_first(sheet)
  prove are_called_for(sheet, screens)
  prove is_complete(sheet, screens, names)
  prove every width: Int {
    every at in 0..screens.size {
      if has_reached(width, at + 1, screens) { draws(sheet, width, screens[at].grid, names) }
    }
  } by {
    draws_screen(width, at, sheet, screens, names)
  }

  prove have_no_repeats(sheet)
  prove every declaration in sheet { is_news(declaration, sheet) } by {
    called_for_is_news(declaration, sheet, screens, names)
  }

  sheet
}

// Of two ranges that start together, the longer comes first.
fn Widths.rank(self) -> (Int, Bool, Int) { (@start, @end is not none, -(@end else 0)) }

fn container_declarations(screens: [Screen]) -> List<Declaration> {
  proved require are_in_order(screens)
  claim are_called_for(result, screens) and covers_container(result, screens)
  claim are_for(result, :container)

  columns = screens.map(screen => some(tracks(screen.grid.columns, screen.grid.column_offsets)))
  rows = screens.map(screen => some(tracks(screen.grid.rows, screen.grid.row_offsets)))
  widths = screens.map(screen => minimum(screen.grid.smallest_width))
  heights = screens.map(screen => minimum(screen.grid.smallest_height))
  changes(:container, :display, screens.map(_ => some(Value.grid)), screens)
    + changes(:container, :template_columns, columns, screens)
    + changes(:container, :template_rows, rows, screens)
    + confined(:container, :min_width, widths, screens)
    + confined(:container, :min_height, heights, screens)
}

fn tracks(proportions: [Integer], offsets: Offsets) -> Value {
  :tracks(Box.of(Tracks { proportions, offsets }))
}

fn minimum(smallest: Integer) -> Value? {
  if smallest.sign() > 0 { :pixels(Box.of(smallest)) } else { none }
}

fn region_declarations(name: Text, screens: [Screen]) -> List<Declaration> {
  proved require are_in_order(screens)
  claim are_called_for(result, screens) and covers_region(result, screens, name)
  claim are_for(result, :region(name))

  element = Element.region(name)
  placements = screens.map(screen => screen.placements.get(name).map(at => (at.columns, at.rows)))
  columns = placements.map(placement => placement.map(at => Value.span(at.0)))
  rows = placements.map(placement => placement.map(at => Value.span(at.1)))
  displays = placements.map(placement => if placement is none { some(Value.hidden) } else { none })
  changes(element, :column, columns, screens)
    + changes(element, :row, rows, screens)
    + confined(element, :display, displays, screens)
}

// Declares a property at each screen that needs it to change.
fn changes(
  element: Element,
  property: Property,
  needed: [Value?],
  screens: [Screen],
) -> List<Declaration> {
  proved require are_in_order(screens), needed.size == screens.size
  proved require every at in 0..screens.size { needed[at] == need(screens[at], element, property) }
  claim every declaration in result { declaration.is_change(screens) }
  claim has_changes(result, screens, element, property)
  claim are_for(result, element)
    and every declaration in result { declaration.property == property }

  prove every count in 0..=screens.size {
    cascade.in_force(needed[..count]) == last_need(count, screens, element, property)
  }

  var sheet = List<Declaration>()
  for at, change in cascade.overrides(needed) {
    value = change else continue
    widths = Widths { start: screens[at].min_width, end: none }
    sheet.push(Declaration { widths, element, property, value })
  }

  sheet
}

// Declares a property at just the widths that need it, so nothing has to undo it. Elsewhere, the
// element has whatever its own styles give it.
fn confined(
  element: Element,
  property: Property,
  needed: [Value?],
  screens: [Screen],
) -> List<Declaration> {
  proved require are_in_order(screens), needed.size == screens.size
  proved require every at in 0..screens.size {
    needed[at] == confined_need(screens[at], element, property)
  }

  claim every declaration in result { declaration.is_stretch(screens) }
  claim has_stretches(result, screens, element, property)
  claim are_for(result, element)
    and every declaration in result { declaration.property == property }

  cascade.stretches(needed).map(stretch => {
    start = screens[stretch.start].min_width
    widths = Widths { start, end: screens.get(stretch.end)?.min_width }
    value = needed[stretch.start] else panic("a stretch needs a value")
    Declaration { widths, element, property, value }
  })
}
