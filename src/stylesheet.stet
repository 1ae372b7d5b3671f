// Writes declarations as CSS, in the order that they're given.

import ./css_names
import ./css_tracks
import ./declarations { Declaration, Element, Value, Widths }
import ./page { Selectors }

pub fn write(selectors: Selectors, grid_name: Str, sheet: [Declaration]) -> Text {
  var blocks = List<Text>()
  for block in sheet.chunks_by(declaration => declaration.widths) {
    blocks.push(match media_condition(block[0].widths) {
      some(condition) => "@media ({condition}) \{\n{rules(selectors, grid_name, block, "  ")}}\n"
      none => rules(selectors, grid_name, block, "")
    })
  }

  blocks.join("\n")
}

// Returns none if the range covers every width. A range is written with `<`, since a max-width
// would leave out the fractional widths just below the next breakpoint.
fn media_condition(widths: Widths) -> Text? {
  low = widths.start
  match widths.end {
    none => if low == 0 { none } else { "width >= {low}px" }
    some(high) => if low == 0 { "width < {high}px" } else { "{low}px <= width < {high}px" }
  }
}

fn rules(selectors: Selectors, grid_name: Str, block: [Declaration], indent: Str) -> Text {
  var text = ""
  for rule in block.chunks_by(declaration => declaration.element) {
    text.add("{indent}{selector(selectors, grid_name, rule[0].element)} \{\n")
    for line in rule {
      text.add("{indent}  {line.property.css}: {spelled(line.value)};\n")
    }

    text.add("{indent}}\n")
  }

  text
}

fn selector(selectors: Selectors, grid_name: Str, element: Element) -> Text {
  match (selectors, element) {
    (:attributes, :container) => css_names.grid_attribute_selector(grid_name)
    (:attributes, :region(name)) => css_names.region_attribute_selector(grid_name, name)
    (:classes, :container) => css_names.grid_class_selector(grid_name)
    (:classes, :region(name)) => css_names.region_class_selector(grid_name, name)
  }
}

fn spelled(value: Value) -> Text {
  match value {
    :grid => "grid"
    // It's important because a region that its own styles kept showing would overlap another, or
    // add a track.
    :hidden => "none !important"
    :tracks(tracks) => css_tracks.track_list(tracks)
    :pixels(size) => "{size}px"
    :span(span) => css_tracks.line_range(span)
  }
}
