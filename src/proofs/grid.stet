// The terms and lemmas that carry the tiles' guarantees over to lines and tracks.

part of grid

spec fn are_rising(lines: [Length]) -> Bool {
  every j in 0..lines.size {
    every i in 0..j { lines[i].value() < lines[j].value() }
  }
}

spec fn has_line(lines: [Length], position: Length) -> Bool {
  any line in lines { line.value() == position.value() }
}

spec fn has_edges(lines: [Length], interval: Interval) -> Bool {
  has_line(lines, interval.start) and has_line(lines, interval.end)
}

spec fn is_edge(line: Length, interval: Interval) -> Bool {
  line.value() == interval.start.value() or line.value() == interval.end.value()
}

// The span runs from the line at the interval's start to the line at its end.
spec fn Span.matches(self, interval: Interval, lines: [Length]) -> Bool {
  @start < lines.size
    and lines[@start].value() == interval.start.value()
    and @end < lines.size
    and lines[@end].value() == interval.end.value()
}

// The first and last lines are the ends of the side.
spec fn run_across(lines: [Length], side: Interval) -> Bool {
  lines.size >= 2
    and lines[0].value() == side.start.value()
    and lines[lines.size - 1].value() == side.end.value()
}

// The tracks put each line where it is in `lines`, in which a pixel is `pixel` long.
spec fn Tracks.are_to_scale(self, lines: [Length], pixel: Int) -> Bool {
  @proportions.size == lines.size - 1
    and @offsets.numerators.size == @proportions.size
    and every i in 0..lines.size {
      total(@proportions[..i]) * pixel == lines[i].share.value() * total(@proportions)
        and total(@offsets.numerators[..i]) * pixel
          == lines[i].pixels.value() * @offsets.denominator.value()
    }
}

spec fn are_in_order_at(size: ContainerSize, lines: [Length]) -> Bool {
  every i in 1..lines.size { lines[i - 1].at(size) <= lines[i].at(size) }
}

// Going from lines to tracks doesn't change a region's portion.
proof fn span_keeps_portion(
  span: Span,
  tracks: Tracks,
  interval: Interval,
  lines: [Length],
  side: Interval,
  pixel: Integer,
  portion: Portion,
) {
  require side.is_whole_side(pixel), span.start <= span.end, span.matches(interval, lines)
  require tracks.are_to_scale(lines, pixel.value()),
    interval.is_portion(portion, side, pixel.value())
  claim span.is_portion(portion, tracks)

  // Each term of each edge is the same fraction in the lines as it is in the tracks.
  Tracks { proportions, offsets } = tracks
  (start, end, units) = (interval.start.value(), interval.end.value(), pixel.value())
  (pixels, denominator) = (offsets.numerators, offsets.denominator.value())
  rescaled(
    start.0,
    units,
    portion.start.share,
    portion.whole,
    total(proportions[..span.start]),
    total(proportions),
  )
  rescaled(
    end.0,
    units,
    portion.end.share,
    portion.whole,
    total(proportions[..span.end]),
    total(proportions),
  )
  rescaled(
    start.1,
    units,
    portion.start.pixels,
    portion.whole,
    total(pixels[..span.start]),
    denominator,
  )
  rescaled(end.1, units, portion.end.pixels, portion.whole, total(pixels[..span.end]), denominator)
}

// Distances whose terms are each divided by one factor keep their proportions.
proof fn scaled_distances(
  tracks: Tracks,
  share_factor: Int,
  pixel_factor: Int,
  lines: [Length],
  pixel: Int,
) {
  spec (proportions, offsets) = (tracks.proportions, tracks.offsets)

  require lines.size >= 2, are_rising(lines), pixel > 0, share_factor > 0, pixel_factor > 0
  require lines[0].value() == (0, 0), lines[lines.size - 1].value() == (pixel, 0)
  require proportions.size == lines.size - 1, offsets.numerators.size == proportions.size
  require offsets.denominator.value() * pixel_factor == pixel
  require every i in 0..proportions.size {
    proportions[i].value() * share_factor == lines[i + 1].share.value() - lines[i].share.value()
  }

  require every i in 0..proportions.size {
    offsets.numerators[i].value() * pixel_factor
      == lines[i + 1].pixels.value() - lines[i].pixels.value()
  }

  claim tracks.fill_container() and tracks.are_to_scale(lines, pixel)

  prove every i in 0..lines.size {
    total(proportions[..i]) * share_factor == lines[i].share.value()
  }

  prove every i in 0..lines.size {
    total(offsets.numerators[..i]) * pixel_factor == lines[i].pixels.value()
  }

  prove total(proportions) * share_factor == pixel
  prove total(offsets.numerators) * pixel_factor == 0
}

// A track is negative just where the line after it has passed the one before it.
proof fn tracks_keep_order(size: ContainerSize, tracks: Tracks, lines: [Length], pixel: Int) {
  require pixel > 0, tracks.fill_container(), tracks.are_to_scale(lines, pixel)
  claim tracks.keep_their_order(size) == are_in_order_at(size, lines)

  Tracks { proportions, offsets } = tracks
  denominator = offsets.denominator.value()
  prove every i in 0..proportions.size {
    (proportions[i].value() * size.pixels * denominator
          + offsets.numerators[i].value() * total(proportions)
        >= 0)
      == (lines[i].at(size) <= lines[i + 1].at(size))
  } by {
    prove total(proportions[..i + 1]) == total(proportions[..i]) + proportions[i].value()
    prove total(offsets.numerators[..i + 1])
      == total(offsets.numerators[..i]) + offsets.numerators[i].value()
    same_sign(
      proportions[i].value(),
      total(proportions),
      offsets.numerators[i].value(),
      denominator,
      lines[i + 1].share.value() - lines[i].share.value(),
      lines[i + 1].pixels.value() - lines[i].pixels.value(),
      pixel,
      size.pixels,
    )
  }
}

// If a/b is share/pixel and c/d is pixels/pixel, then a/b * size + c/d has the sign of that length.
proof fn same_sign(a: Int, b: Int, c: Int, d: Int, share: Int, pixels: Int, pixel: Int, size: Int) {
  require b > 0, d > 0, pixel > 0, a * pixel == share * b, c * pixel == pixels * d
  claim (a * size * d + c * b >= 0) == (share * size + pixels >= 0)

  // They differ only by positive factors.
  prove (a * size * d + c * b) * pixel == (share * size + pixels) * (b * d)
}

// If a/b equals both c/d and e/f, then those are equal.
proof fn rescaled(a: Int, b: Int, c: Int, d: Int, e: Int, f: Int) {
  require b > 0, a * d == c * b, e * b == a * f
  claim e * d == c * f
}
