// Lemmas about the positions of lines.

part of measure

proof fn one_more_track(at: Int, tracks: [Integer], offsets: Offsets, size: Int) {
  require 0 <= at < tracks.size == offsets.numerators.size
  claim position(at + 1, tracks, offsets, size) - position(at, tracks, offsets, size)
    == tracks[at].value() * size * offsets.denominator.value()
      + offsets.numerators[at].value() * total(tracks)

  prove total(tracks[..at + 1]) == total(tracks[..at]) + tracks[at].value()
  prove total(offsets.numerators[..at + 1])
    == total(offsets.numerators[..at]) + offsets.numerators[at].value()
}

proof fn scaling_keeps_order(start: Int, end: Int, pixel: Int, factor: Int) {
  require factor > 0
  claim (end < start) == (end * factor < start * factor)
  claim (end - start < pixel) == (end * factor - start * factor < pixel * factor)
}

// A span's lines are under a pixel apart just if its portion asks for less than a pixel.
pub proof fn measures_portion(
  span: Span,
  portion: Portion,
  tracks: [Integer],
  offsets: Offsets,
  size: Int,
) {
  require span.is_portion(portion, tracks, offsets), fill_container(tracks, offsets)
  require portion.whole > 0

  spec distance =
    position(span.end, tracks, offsets, size) - position(span.start, tracks, offsets, size)
  spec denominator = offsets.denominator.value()
  claim (distance < total(tracks) * denominator)
    == (portion.share() * size + portion.pixels() < portion.whole)

  shares = total(tracks[..span.end]) - total(tracks[..span.start])
  pixels = total(offsets.numerators[..span.end]) - total(offsets.numerators[..span.start])
  multiply_both_sides(size * denominator, shares * portion.whole, portion.share() * total(tracks))
  multiply_both_sides(total(tracks), pixels * portion.whole, portion.pixels() * denominator)
  prove distance * portion.whole
    == (portion.share() * size + portion.pixels()) * total(tracks) * denominator
  same_fraction(
    distance,
    total(tracks) * denominator,
    portion.share() * size + portion.pixels(),
    portion.whole,
  )
}

proof fn same_fraction(a: Int, b: Int, c: Int, d: Int) {
  require b > 0, d > 0, a * d == c * b
  claim (a < b) == (c < d)
}
