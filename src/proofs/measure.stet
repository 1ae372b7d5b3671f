// Lemmas about the positions of lines.

part of measure

proof fn one_more_track(at: Int, tracks: [Integer], offsets: Offsets, size: Int) {
  require 0 <= at < tracks.size == offsets.numerators.size
  claim position(at + 1, tracks, offsets, size) - position(at, tracks, offsets, size)
    == tracks[at].value() * size * offsets.denominator.value()
      + offsets.numerators[at].value() * total(tracks)
}

proof fn scaling_keeps_order(start: Int, end: Int, pixel: Int, factor: Int) {
  require factor > 0
  claim (end < start) == (end * factor < start * factor)
  claim (end - start < pixel) == (end * factor - start * factor < pixel * factor)
}

// A span's lines are under a pixel apart just if its portion asks for less than a pixel.
pub proof fn measures_portion(
  span: Span,
  portion: Portion,
  tracks: [Integer],
  offsets: Offsets,
  size: Int,
) {
  require span.is_portion(portion, tracks, offsets), fill_container(tracks, offsets)
  require portion.whole > 0

  spec distance =
    position(span.end, tracks, offsets, size) - position(span.start, tracks, offsets, size)
  spec denominator = offsets.denominator.value()
  claim (distance < total(tracks) * denominator)
    == (portion.share() * size + portion.pixels() < portion.whole)

  prove distance * portion.whole
    == (portion.share() * size + portion.pixels()) * total(tracks) * denominator
}
