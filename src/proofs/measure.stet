// Why leaving a common factor out of each line's position changes no comparison.

part of measure

proof fn one_more_track(at: Int, tracks: [Integer], offsets: Offsets, size: Int) {
  require 0 <= at < tracks.size == offsets.numerators.size
  claim position(at + 1, tracks, offsets, size) - position(at, tracks, offsets, size)
    == tracks[at].value() * size * offsets.denominator.value()
      + offsets.numerators[at].value() * total(tracks)

  prove total(tracks[..at + 1]) == total(tracks[..at]) + tracks[at].value()
  prove total(offsets.numerators[..at + 1])
    == total(offsets.numerators[..at]) + offsets.numerators[at].value()
}

proof fn scaling_keeps_order(start: Int, end: Int, pixel: Int, factor: Int) {
  require factor > 0
  claim (end < start) == (end * factor < start * factor)
  claim (end - start < pixel) == (end * factor - start * factor < pixel * factor)
}
