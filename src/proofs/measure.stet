// Lemmas about the positions of lines.

part of measure

proof fn one_more_track(at: Int, tracks: Tracks, size: Int) {
  require 0 <= at < tracks.proportions.size == tracks.offsets.numerators.size
  claim position(at + 1, tracks, size) - position(at, tracks, size)
    == tracks.proportions[at].value() * size * tracks.offsets.denominator.value()
      + tracks.offsets.numerators[at].value() * total(tracks.proportions)
}

proof fn scaling_keeps_order(start: Int, end: Int, pixel: Int, factor: Int) {
  require factor > 0
  claim (end < start) == (end * factor < start * factor)
  claim (end - start < pixel) == (end * factor - start * factor < pixel * factor)
}

// A span's lines are under a pixel apart just if its portion asks for less than a pixel.
pub proof fn measures_portion(span: Span, portion: Portion, tracks: Tracks, size: Int) {
  require span.is_portion(portion, tracks), tracks.fill_container(), portion.whole > 0
  claim are_under_a_pixel_apart(span.start, span.end, tracks, size)
    == (portion.share() * size + portion.pixels() < portion.whole)

  distance = position(span.end, tracks, size) - position(span.start, tracks, size)
  denominator = tracks.offsets.denominator.value()
  prove distance * portion.whole
    == (portion.share() * size + portion.pixels()) * total(tracks.proportions) * denominator
}
