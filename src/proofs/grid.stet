// The terms and lemmas that carry the tiles' guarantees over to lines and tracks.

part of grid

spec fn are_rising(lines: [Integer]) -> Bool {
  every j in 0..lines.size {
    every i in 0..j { lines[i].value() < lines[j].value() }
  }
}

spec fn has_line(lines: [Integer], position: Integer) -> Bool {
  any line in lines { line.value() == position.value() }
}

spec fn has_edges(lines: [Integer], interval: Interval) -> Bool {
  has_line(lines, interval.start) and has_line(lines, interval.end)
}

spec fn is_edge(line: Integer, interval: Interval) -> Bool {
  line.value() == interval.start.value() or line.value() == interval.end.value()
}

// The span runs from the line at the interval's start to the line at its end.
spec fn Span.matches(self, interval: Interval, lines: [Integer]) -> Bool {
  @start < lines.size
    and lines[@start].value() == interval.start.value()
    and @end < lines.size
    and lines[@end].value() == interval.end.value()
}

// The tracks divide a side in the same proportions as the lines do.
spec fn are_to_scale(tracks: [Integer], lines: [Integer]) -> Bool {
  tracks.size == lines.size - 1 and every i in 0..lines.size {
    total(tracks[..i]) * (lines[tracks.size].value() - lines[0].value())
      == (lines[i].value() - lines[0].value()) * total(tracks)
  }
}

// The first and last lines are the ends of the side.
spec fn run_across(lines: [Integer], side: Interval) -> Bool {
  lines.size >= 2
    and lines[0].value() == side.start.value()
    and lines[lines.size - 1].value() == side.end.value()
}

// Going from lines to tracks doesn't change a region's portion.
proof fn span_keeps_portion(
  span: Span,
  tracks: [Integer],
  interval: Interval,
  lines: [Integer],
  side: Interval,
  portion: Portion,
) {
  require side.length() > 0, span.start <= span.end, span.matches(interval, lines)
  require are_to_scale(tracks, lines), run_across(lines, side), interval.is_portion(portion, side)
  claim span.is_portion(portion, tracks)

  // Each edge is the same fraction of the side as it is of the tracks.
  origin = side.start.value()
  rescaled(
    interval.start.value() - origin,
    side.length(),
    portion.start,
    portion.whole,
    total(tracks[..span.start]),
    total(tracks),
  )
  rescaled(
    interval.end.value() - origin,
    side.length(),
    portion.end,
    portion.whole,
    total(tracks[..span.end]),
    total(tracks),
  )
}

// Distances that are all divided by one factor keep their proportions.
proof fn scaled_distances(tracks: [Integer], factor: Int, lines: [Integer]) {
  require tracks.size == lines.size - 1
  require every i in 0..tracks.size {
    tracks[i].value() * factor == lines[i + 1].value() - lines[i].value()
  }

  claim are_to_scale(tracks, lines)

  prove every i in 0..lines.size {
    total(tracks[..i]) * factor == lines[i].value() - lines[0].value()
  }
}

// If a/b equals both c/d and e/f, then those are equal.
proof fn rescaled(a: Int, b: Int, c: Int, d: Int, e: Int, f: Int) {
  require b > 0, a * d == c * b, e * b == a * f
  claim e * d == c * f
}
