// What a page's author should know about a layout that's valid, but may not serve its users.

import ./grid { Placement }
import ./page { Page, Reading, Screen }

// CSS only asks browsers to handle this many lines, and lets them pile up whatever lies beyond.
const portable_lines = 10_000

// Both lists have just the regions that the layout shows. A `min_width` of 0 is the base layout.
pub data OrderMismatch { min_width: Int, visual: List<Text>, keyboard: List<Text> }

pub type Warning =
  | out_of_order(OrderMismatch)
  | too_many_tracks(Int)  // Holds the layout's min_width.

Warning is Shown {
  fn text(self) -> Text {
    match self {
      :out_of_order(OrderMismatch { min_width, visual, keyboard }) => {
        "the layout from {min_width}px shows {visual.join(", ")}, "
          + "but a keyboard visits {keyboard.join(", ")}"
      }
      :too_many_tracks(min_width) => {
        "the layout from {min_width}px has more than the {portable_lines} grid lines "
          + "that every browser can place"
      }
    }
  }
}

pub fn warnings_for(page: Page, screen: Screen) -> List<Warning> {
  var warnings = List<Warning>()
  visual = visual_order(screen.grid.regions, page.reading).map(region => region.name)

  // A keyboard skips the regions that are hidden.
  keyboard = page.keyboard_order.filter(name => screen.placements.has(name))
  if visual != keyboard {
    warnings.push(:out_of_order(OrderMismatch { min_width: screen.min_width, visual, keyboard }))
  }

  if max(screen.grid.columns.size, screen.grid.rows.size) + 1 > portable_lines {
    warnings.push(:too_many_tracks(screen.min_width))
  }

  warnings
}

fn visual_order(regions: [Placement], reading: Reading) -> List<Placement> {
  match reading {
    :by_rows => regions.sorted_by(region => (region.rows.start, region.columns.start))
    :by_nesting => copy regions
  }
}
