// Warns of a grid that some browsers may not place. The warning holds just the layout's min_width.

import ../page { FlatLayout }
import ../warnings { Warning }

// CSS only asks browsers to handle this many lines, and lets them pile up whatever lies beyond.
const portable_lines = 10_000

pub spec fn is_right_in(warnings: [Warning], flat: FlatLayout) -> Bool {
  (any warning in warnings {
    warning is :too_many_tracks(found) and found == flat.min_width
  }) == is_deserved(flat)
}

spec fn is_deserved(flat: FlatLayout) -> Bool {
  flat.grid.columns.size >= 10_000 or flat.grid.rows.size >= 10_000
}

pub fn find(flat: FlatLayout) -> Int? {
  claim (result is not none) == is_deserved(flat)
  claim if result is some(found) { found == flat.min_width }

  if max(flat.grid.columns.size, flat.grid.rows.size) + 1 <= portable_lines { return none }
  flat.min_width
}

pub fn sentence(min_width: Int) -> LogLine {
  limit: LogLine = "the {portable_lines} grid lines that every browser can place"
  "the layout from {min_width}px has more than {limit}"
}
