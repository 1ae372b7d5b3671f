// Finds exactly where a grid's lines are, in a container of a given size.

import big { Integer }
import ./grid { Grid, Offsets, Placement, Span, total }
import ./layout { Axis }
import ./whole

// Each line's distance from the container's start, where a pixel is `pixel` long.
pub data Lines { positions: List<Integer>, pixel: Integer }

pub fn tracks_along(axis: Axis, grid: Grid) -> [Integer] {
  if axis is :x { grid.columns } else { grid.rows }
}

pub fn offsets_along(axis: Axis, grid: Grid) -> read Offsets {
  if axis is :x { grid.column_offsets } else { grid.row_offsets }
}

pub fn smallest_along(axis: Axis, grid: Grid) -> read Integer {
  if axis is :x { grid.smallest_width } else { grid.smallest_height }
}

pub fn span_along(axis: Axis, region: Placement) -> Span {
  if axis is :x { region.columns } else { region.rows }
}

pub fn lines_along(axis: Axis, grid: Grid, size: Integer) -> Lines {
  tracks = tracks_along(axis, grid)
  offsets = offsets_along(axis, grid)
  all_tracks = whole.sum(tracks)

  // These two often have most of their digits as a common factor. Leaving that out keeps the
  // multipliers below small, which saves seconds on a grid with very long numbers.
  common = whole.gcd(all_tracks, offsets.denominator)
  per_share = size.mul(whole.exact_quotient(offsets.denominator, common))
  per_offset = whole.exact_quotient(all_tracks, common)
  var positions: List<Integer> = [whole.zero()]
  for at, track in tracks {
    length = track.mul(per_share).add(offsets.numerators[at].mul(per_offset))
    positions.push(positions[at].add(length))
  }

  Lines { positions, pixel: offsets.denominator.mul(per_offset) }
}

pub fn Lines.is_under_a_pixel(self, span: Span) -> Bool {
  @positions[span.end].sub(@positions[span.start]).compare(@pixel) < 0
}

// Returns the first line that has passed the one after it.
pub fn Lines.first_crossing(self) -> Size? {
  for line in 1..@positions.size {
    if @positions[line].compare(@positions[line - 1]) < 0 { return line - 1 }
  }

  none
}
