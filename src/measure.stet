// Finds exactly where a grid's lines are, in a container of a given size.

part proofs/measure

import big { Integer }
import ./grid { Grid, Offsets, Placement, Span, fill_container, total }
import ./layout { Axis }
import ./requests { Portion }
import ./whole

// Each line's distance from the container's start, where a pixel is `pixel` long.
pub data Lines { positions: List<Integer>, pixel: Integer }

// A line's distance from the container's start, in pixels, times the tracks' total and the offsets'
// denominator.
spec fn position(line: Int, tracks: [Integer], offsets: Offsets, size: Int) -> Int {
  if not (0 <= line <= tracks.size == offsets.numerators.size) { return 0 }

  total(tracks[..line]) * size * offsets.denominator.value()
    + total(offsets.numerators[..line]) * total(tracks)
}

// In a container of this size, line `to` is fewer than this many pixels beyond line `from`.
spec fn is_nearer_than(pixels: Int, from: Int, to: Int, axis: Axis, grid: Grid, size: Int) -> Bool {
  tracks = if axis is :x { grid.columns } else { grid.rows }
  offsets = if axis is :x { grid.column_offsets } else { grid.row_offsets }
  position(to, tracks, offsets, size) - position(from, tracks, offsets, size)
    < pixels * total(tracks) * offsets.denominator.value()
}

// In a container of this size, line `from` has passed line `to`.
pub spec fn have_crossed(from: Int, to: Int, axis: Axis, grid: Grid, size: Int) -> Bool {
  is_nearer_than(0, from, to, axis, grid, size)
}

pub spec fn are_under_a_pixel_apart(from: Int, to: Int, axis: Axis, grid: Grid, size: Int) -> Bool {
  is_nearer_than(1, from, to, axis, grid, size)
}

pub spec fn is_measurable(grid: Grid) -> Bool {
  fill_container(grid.columns, grid.column_offsets) and fill_container(grid.rows, grid.row_offsets)
}

fn tracks_along(axis: Axis, grid: Grid) -> [Integer] {
  if axis is :x { grid.columns } else { grid.rows }
}

fn offsets_along(axis: Axis, grid: Grid) -> read Offsets {
  if axis is :x { grid.column_offsets } else { grid.row_offsets }
}

pub fn smallest_along(axis: Axis, grid: Grid) -> read Integer {
  if axis is :x { grid.smallest_width } else { grid.smallest_height }
}

pub fn span_along(axis: Axis, region: Placement) -> Span {
  if axis is :x { region.columns } else { region.rows }
}

pub fn lines_along(axis: Axis, grid: Grid, size: Integer) -> Lines {
  proved require is_measurable(grid)
  claim result.positions.size == 1 + if axis is :x { grid.columns.size } else { grid.rows.size }
  claim every from, start in result.positions {
    every to, end in result.positions {
      (end.value() < start.value()) == have_crossed(from, to, axis, grid, size.value())
        and (end.value() - start.value() < result.pixel.value())
          == are_under_a_pixel_apart(from, to, axis, grid, size.value())
    }
  }

  tracks = tracks_along(axis, grid)
  offsets = offsets_along(axis, grid)
  all_tracks = whole.sum(tracks)

  // These two often have most of their digits as a common factor. Leaving that out keeps the
  // multipliers below small, which saves seconds on a grid with very long numbers.
  common = whole.gcd(all_tracks, offsets.denominator)
  per_share = size.mul(whole.exact_quotient(offsets.denominator, common))
  per_offset = whole.exact_quotient(all_tracks, common)
  var positions: List<Integer> = [whole.zero()]
  for at, track in tracks {
    invariant positions.size == at + 1 and every line in 0..=at {
      positions[line].value() * common.value() == position(line, tracks, offsets, size.value())
    }

    length = track.mul(per_share).add(offsets.numerators[at].mul(per_offset))
    proof one_more_track(at, tracks, offsets, size.value())
    prove (positions[at].value() + length.value()) * common.value()
      == position(at + 1, tracks, offsets, size.value())
    positions.push(positions[at].add(length))
  }

  pixel = offsets.denominator.mul(per_offset)
  prove pixel.value() * common.value() == total(tracks) * offsets.denominator.value()
  prove every from, start in positions {
    every to, end in positions {
      (end.value() < start.value()) == have_crossed(from, to, axis, grid, size.value())
        and (end.value() - start.value() < pixel.value())
          == are_under_a_pixel_apart(from, to, axis, grid, size.value())
    }
  } by {
    scaling_keeps_order(start.value(), end.value(), pixel.value(), common.value())
  }

  Lines { positions, pixel }
}

pub fn Lines.is_under_a_pixel(self, span: Span) -> Bool {
  proved require span.start < span.end < @positions.size

  @positions[span.end].sub(@positions[span.start]).compare(@pixel) < 0
}

// Returns the first line that has passed the one after it.
pub fn Lines.first_crossing(self) -> Size? {
  for line in 1..@positions.size {
    if @positions[line].compare(@positions[line - 1]) < 0 { return line - 1 }
  }

  none
}
