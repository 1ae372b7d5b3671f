// Finds exactly where a grid's lines are, in a container of a given size.

part proofs/measure

import big { Integer }
import ./grid { Span, Tracks, total }
import ./requests { Portion }
import ./whole

// Each line's distance from the container's start, where a pixel is `pixel` long.
pub data Lines { positions: List<Integer>, pixel: Integer }

// A line's distance from the container's start, in pixels, times the proportions' total and the
// offsets' denominator.
spec fn position(line: Int, tracks: Tracks, size: Int) -> Int {
  Tracks { proportions, offsets } = tracks
  if not (0 <= line <= proportions.size == offsets.numerators.size) { return 0 }

  total(proportions[..line]) * size * offsets.denominator.value()
    + total(offsets.numerators[..line]) * total(proportions)
}

// In a container of this size, line `from` has passed line `to`.
pub spec fn have_crossed(from: Int, to: Int, tracks: Tracks, size: Int) -> Bool {
  position(to, tracks, size) < position(from, tracks, size)
}

// In a container of this size, line `to` is less than a pixel beyond line `from`.
pub spec fn are_under_a_pixel_apart(from: Int, to: Int, tracks: Tracks, size: Int) -> Bool {
  position(to, tracks, size) - position(from, tracks, size)
    < total(tracks.proportions) * tracks.offsets.denominator.value()
}

pub fn lines_of(tracks: Tracks, size: Integer) -> Lines {
  proved require tracks.fill_container()
  claim result.positions.size == tracks.proportions.size + 1
  claim every from, start in result.positions {
    every to, end in result.positions {
      (end.value() < start.value()) == have_crossed(from, to, tracks, size.value())
        and (end.value() - start.value() < result.pixel.value())
          == are_under_a_pixel_apart(from, to, tracks, size.value())
    }
  }

  Tracks { proportions, offsets } = tracks
  all_shares = whole.sum(proportions)

  // These two often have most of their digits as a common factor. Leaving that out keeps the
  // multipliers below small, which saves seconds on a grid with very long numbers.
  common = whole.gcd(all_shares, offsets.denominator)
  per_share = size.mul(whole.exact_quotient(offsets.denominator, common))
  per_offset = whole.exact_quotient(all_shares, common)
  var positions: List<Integer> = [whole.zero()]
  for at, proportion in proportions {
    invariant positions.size == at + 1 and every line in 0..=at {
      positions[line].value() * common.value() == position(line, tracks, size.value())
    }

    length = proportion.mul(per_share).add(offsets.numerators[at].mul(per_offset))
    proof one_more_track(at, tracks, size.value())
    prove (positions[at].value() + length.value()) * common.value()
      == position(at + 1, tracks, size.value())
    positions.push(positions[at].add(length))
  }

  pixel = offsets.denominator.mul(per_offset)
  prove pixel.value() * common.value() == total(proportions) * offsets.denominator.value()
  prove every from, start in positions {
    every to, end in positions {
      (end.value() < start.value()) == have_crossed(from, to, tracks, size.value())
        and (end.value() - start.value() < pixel.value())
          == are_under_a_pixel_apart(from, to, tracks, size.value())
    }
  } by {
    scaling_keeps_order(start.value(), end.value(), pixel.value(), common.value())
  }

  Lines { positions, pixel }
}

pub fn Lines.is_under_a_pixel(self, span: Span) -> Bool {
  proved require span.start < span.end < @positions.size

  @positions[span.end].sub(@positions[span.start]).compare(@pixel) < 0
}

// Returns the first line that has passed the one after it.
pub fn Lines.first_crossing(self) -> Size? {
  for line in 1..@positions.size {
    if @positions[line].compare(@positions[line - 1]) < 0 { return line - 1 }
  }

  none
}
