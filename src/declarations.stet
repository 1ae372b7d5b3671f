// Decides what a page's stylesheet declares, and in what order. stylesheet.stet spells it.

part proofs/declarations

import big { Integer }
import ./cascade
import ./grid { Span, Tracks }
import ./page { Pixels, FlatLayout, are_in_order, are_listed, has_reached }
import ./rendering {
  draws, has_only_changes, have_no_repeats, is_news, sets, styles_only, value_at,
}

// From `start` pixels up to, but not including, `end`. Without an end, it covers all wider screens.
pub data Widths { start: Pixels, end: Pixels? }

pub type Element = container | region(Text)

pub table Property | css: Str {
  display          | "display"
  template_columns | "grid-template-columns"
  template_rows    | "grid-template-rows"
  min_width        | "min-width"
  min_height       | "min-height"
  column           | "grid-column"
  row              | "grid-row"
}

// Each region has some of these for every layout, so the large cases are boxed to keep them small.
pub type Value = grid | hidden | tracks(Box<Tracks>) | pixels(Box<Integer>) | span(Span)

pub data Declaration { widths: Widths, element: Element, property: Property, value: Value }

// Returns the base styles and the overrides for a page whose regions have these names.
pub fn declare(names: [Text], layouts: [FlatLayout]) -> List<Declaration> {
  proved require are_in_order(layouts), are_listed(layouts, names)
  claim every width: Int {
    every at in 0..layouts.size {
      if has_reached(width, at + 1, layouts) { draws(result, width, layouts[at].grid, names) }
    }
  }

  claim has_only_changes(result) and styles_only(result, names)

  var sheet = container_declarations(layouts)
  for at, name in names {
    invariant are_called_for(sheet, layouts) and is_complete(sheet, layouts, names[..at])
    invariant have_no_repeats(sheet) and styles_only(sheet, names[..at])

    sheet.append(region_declarations(name, layouts))
  }

  // A wider layout's overrides have to come later in order to win. The sort is stable, so each
  // element's declarations stay together.
  sheet.sort_by(declaration => declaration.widths.rank())

  // The sheet has each change that's needed and no other, in order, so the right one always wins.
  prove are_narrowest_first(sheet)
  prove are_called_for(sheet, layouts)
  prove is_complete(sheet, layouts, names)
  prove every width: Int {
    every at in 0..layouts.size {
      if has_reached(width, at + 1, layouts) { draws(sheet, width, layouts[at].grid, names) }
    }
  } by {
    draws_layout(width, at, sheet, layouts, names)
  }

  prove have_no_repeats(sheet)
  prove every declaration in sheet { is_news(declaration, sheet) } by {
    called_for_is_news(declaration, sheet, layouts, names)
  }

  sheet
}

// Of two ranges that start together, the longer comes first.
fn Widths.rank(self) -> (Int, Bool, Int) { (@start, @end is not none, -(@end else 0)) }

fn container_declarations(layouts: [FlatLayout]) -> List<Declaration> {
  proved require are_in_order(layouts)
  claim are_called_for(result, layouts) and covers_container(result, layouts)
  claim are_for(result, :container)

  columns = layouts.map(flat => some(template(flat.grid.along(:x))))
  rows = layouts.map(flat => some(template(flat.grid.along(:y))))
  widths = layouts.map(flat => minimum(flat.grid.smallest_width))
  heights = layouts.map(flat => minimum(flat.grid.smallest_height))
  changes(:container, :display, layouts.map(_ => some(Value.grid)), layouts)
    + changes(:container, :template_columns, columns, layouts)
    + changes(:container, :template_rows, rows, layouts)
    + confined(:container, :min_width, widths, layouts)
    + confined(:container, :min_height, heights, layouts)
}

fn template(take tracks: Tracks) -> Value { :tracks(Box.of(tracks)) }

fn minimum(smallest: Integer) -> Value? {
  if smallest.sign() > 0 { :pixels(Box.of(smallest)) } else { none }
}

fn region_declarations(name: Text, layouts: [FlatLayout]) -> List<Declaration> {
  proved require are_in_order(layouts)
  claim are_called_for(result, layouts) and covers_region(result, layouts, name)
  claim are_for(result, :region(name))

  element = Element.region(name)
  placements = layouts.map(flat => flat.placements.get(name).map(at => (at.columns, at.rows)))
  columns = placements.map(placement => placement.map(at => Value.span(at.0)))
  rows = placements.map(placement => placement.map(at => Value.span(at.1)))
  displays = placements.map(placement => if placement is none { some(Value.hidden) } else { none })
  changes(element, :column, columns, layouts)
    + changes(element, :row, rows, layouts)
    + confined(element, :display, displays, layouts)
}

// Declares a property for each layout that needs it to change.
fn changes(
  element: Element,
  property: Property,
  needed: [Value?],
  layouts: [FlatLayout],
) -> List<Declaration> {
  proved require are_in_order(layouts), needed.size == layouts.size
  proved require every at in 0..layouts.size { needed[at] == need(layouts[at], element, property) }
  claim every declaration in result { declaration.is_change(layouts) }
  claim has_changes(result, layouts, element, property)
  claim are_for(result, element)
    and every declaration in result { declaration.property == property }

  prove every count in 0..=layouts.size {
    cascade.in_force(needed[..count]) == last_need(count, layouts, element, property)
  }

  var sheet = List<Declaration>()
  for at, change in cascade.overrides(needed) {
    value = change else continue
    widths = Widths { start: layouts[at].min_width, end: none }
    sheet.push(Declaration { widths, element, property, value })
  }

  sheet
}

// Declares a property at just the widths that need it, so nothing has to undo it. Elsewhere, the
// element has whatever its own styles give it.
fn confined(
  element: Element,
  property: Property,
  needed: [Value?],
  layouts: [FlatLayout],
) -> List<Declaration> {
  proved require are_in_order(layouts), needed.size == layouts.size
  proved require every at in 0..layouts.size {
    needed[at] == confined_need(layouts[at], element, property)
  }

  claim every declaration in result { declaration.is_run(layouts) }
  claim has_runs(result, layouts, element, property)
  claim are_for(result, element)
    and every declaration in result { declaration.property == property }

  cascade.runs(needed).map(run => {
    start = layouts[run.start].min_width
    widths = Widths { start, end: layouts.get(run.end)?.min_width }
    value = needed[run.start] else panic("a run needs a value")
    Declaration { widths, element, property, value }
  })
}
