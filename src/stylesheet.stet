// Writes a page's base styles, and the overrides for its wider screens.

import ./cascade { Screens }
import ./css
import ./page { Page, Screen }

data Declaration { screens: Screens, selector: Text, text: Text }

pub fn write(page: Page, screens: [Screen]) -> Text {
  var declarations = container_declarations(css.grid_selector(page.name), screens)
  for name in page.keyboard_order {
    declarations.append(region_declarations(css.region_selector(page.name, name), name, screens))
  }

  // A wider screen's overrides have to come later in order to win. The sort is stable, so each
  // selector's declarations stay together.
  declarations.sort_by(declaration => (declaration.screens.start, -declaration.screens.end))

  var blocks = List<Text>()
  for block in declarations.chunks_by(declaration => declaration.screens) {
    blocks.push(match media_condition(block[0].screens, screens) {
      some(condition) => "@media ({condition}) \{\n{rules(block, "  ")}}\n"
      none => rules(block, "")
    })
  }

  blocks.join("\n")
}

fn container_declarations(selector: Str, screens: [Screen]) -> List<Declaration> {
  columns = screens.map(screen => some(css.track_list(screen.grid.columns)))
  rows = screens.map(screen => some(css.track_list(screen.grid.rows)))
  changes(selector, "display", screens.map(_ => some("grid")))
    + changes(selector, "grid-template-columns", columns)
    + changes(selector, "grid-template-rows", rows)
}

fn region_declarations(selector: Str, name: Str, screens: [Screen]) -> List<Declaration> {
  placements = screens.map(screen => screen.placements.get(name))
  columns = placements.map(placement => placement.map(at => css.line_range(at.columns)))
  rows = placements.map(placement => placement.map(at => css.line_range(at.rows)))

  // Hiding is limited to the widths where it applies, so nothing has to undo it, and the region
  // comes back with whatever `display` its own styles give it. It's important because a region that
  // those styles kept showing would overlap another, or add a track.
  hidings = cascade.hidden_stretches(placements.map(placement => placement is none))
    .map(stretch => Declaration { screens: stretch, selector, text: "display: none !important" })

  changes(selector, "grid-column", columns) + changes(selector, "grid-row", rows) + hidings
}

// Declares a property at each screen that needs it to change.
fn changes(selector: Str, property: Str, needed: [Text?]) -> List<Declaration> {
  var declarations = List<Declaration>()
  for start, change in cascade.overrides(needed) {
    value = change else continue
    screens = Screens { start, end: needed.size }
    declarations.push(Declaration { screens, selector, text: "{property}: {value}" })
  }

  declarations
}

// Returns none if the range covers every width. A range is written with `<`, since a max-width
// would leave out the fractional widths just below the next breakpoint.
fn media_condition(range: Screens, screens: [Screen]) -> Text? {
  low = screens[range.start].min_width
  match screens.get(range.end)?.min_width {
    none => if low == 0 { none } else { "width >= {low}px" }
    some(high) => if low == 0 { "width < {high}px" } else { "{low}px <= width < {high}px" }
  }
}

fn rules(declarations: [Declaration], indent: Str) -> Text {
  var text = ""
  for rule in declarations.chunks_by(declaration => declaration.selector[..]) {
    text.add("{indent}{rule[0].selector} \{\n")
    for declaration in rule { text.add("{indent}  {declaration.text};\n") }
    text.add("{indent}}\n")
  }

  text
}
