// Warns of a layout that scrolls sideways on the least screen that it's used on.

import big { Integer }
import ../page { FlatLayout }
import ../warnings { Warning }
import ./least_screen

// The layout that starts at `min_width` needs a container that's `smallest_width` wide.
pub data Overflow { min_width: Int, smallest_width: Integer }

pub spec fn is_right_in(warnings: [Warning], flat: FlatLayout) -> Bool {
  (any warning in warnings {
    warning is :too_wide(found) and found.min_width == flat.min_width
  }) == is_deserved(flat)
    and every warning in warnings {
      if warning is :too_wide(found) and found.min_width == flat.min_width {
        describes(found, flat)
      }
    }
}

spec fn is_deserved(flat: FlatLayout) -> Bool {
  flat.grid.smallest_width.value() > 320 and flat.grid.smallest_width.value() > flat.min_width
}

spec fn describes(found: Overflow, flat: FlatLayout) -> Bool {
  found.smallest_width == flat.grid.smallest_width
}

pub fn find(flat: FlatLayout) -> Overflow? {
  claim (result is not none) == is_deserved(flat)
  claim if result is some(found) { found.min_width == flat.min_width and describes(found, flat) }

  smallest_width = flat.grid.smallest_width
  if smallest_width.compare(least_screen.size_along(:x, flat)) <= 0 { return none }
  Overflow { min_width: flat.min_width, smallest_width }
}

pub fn sentence(found: Overflow) -> LogLine {
  Overflow { min_width, smallest_width } = found
  "the layout from {min_width}px scrolls sideways, since it needs {smallest_width}px"
}
