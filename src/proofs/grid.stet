// The terms and lemmas that carry the tiles' guarantees over to lines and tracks.

part of grid

spec fn are_rising(lines: [Length]) -> Bool {
  every j in 0..lines.size {
    every i in 0..j { lines[i].value() < lines[j].value() }
  }
}

spec fn has_line(lines: [Length], position: Length) -> Bool {
  any line in lines { line.value() == position.value() }
}

spec fn has_edges(lines: [Length], interval: Interval) -> Bool {
  has_line(lines, interval.start) and has_line(lines, interval.end)
}

spec fn is_edge(line: Length, interval: Interval) -> Bool {
  line.value() == interval.start.value() or line.value() == interval.end.value()
}

// The span runs from the line at the interval's start to the line at its end.
spec fn Span.matches(self, interval: Interval, lines: [Length]) -> Bool {
  @start < lines.size
    and lines[@start].value() == interval.start.value()
    and @end < lines.size
    and lines[@end].value() == interval.end.value()
}

// The first and last lines are the ends of the side.
spec fn run_across(lines: [Length], side: Interval) -> Bool {
  lines.size >= 2
    and lines[0].value() == side.start.value()
    and lines[lines.size - 1].value() == side.end.value()
}

// If a/b equals both c/d and e/f, then those are equal.
proof fn rescaled(a: Int, b: Int, c: Int, d: Int, e: Int, f: Int) {
  require b > 0, a * d == c * b, e * b == a * f
  claim e * d == c * f
}
