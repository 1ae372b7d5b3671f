// How tracks and spans are spelled in CSS.

import big { Integer }
import ./grid { Span, Tracks }
import ./whole

// Browsers hold a number in a float, which a long enough whole number would overflow.
const max_whole_digits = 9

// Returns a value for grid-template-columns or grid-template-rows.
pub fn track_list(tracks: Tracks) -> Text {
  Tracks { proportions, offsets } = tracks
  if offsets.numerators.size != proportions.size { panic("each track has an offset") }

  total = whole.sum(proportions)
  sizes = if are_proportional(tracks, total) {
    proportional_sizes(tracks)
  } else {
    List.filled_by(proportions.size, i => {
      percent = proportions[i].mul(offsets.denominator).mul_int(100)
      exact_size(percent, offsets.numerators[i].mul(total), offsets.denominator.mul(total))
    })
  }

  var words = List<Text>()
  for run in sizes.chunks_by(size => size[..]) {
    words.push(if run.size == 1 { run[0] } else { "repeat({run.size}, {run[0]})" })
  }

  words.join(" ")
}

// An fr track gets its share of what all the fixed tracks leave. So fr is exact only if each track
// that grows gives up just its own share of their pixels.
fn are_proportional(tracks: Tracks, total: Integer) -> Bool {
  require tracks.offsets.numerators.size == tracks.proportions.size

  Tracks { proportions, offsets } = tracks
  var fixed = whole.zero()
  for i, proportion in proportions {
    if proportion.is_zero() { fixed = fixed.add(offsets.numerators[i]) }
  }

  for i, proportion in proportions {
    if proportion.is_zero() { continue }
    if not offsets.numerators[i].mul(total).add(proportion.mul(fixed)).is_zero() { return false }
  }

  true
}

fn proportional_sizes(tracks: Tracks) -> List<Text> {
  require tracks.offsets.numerators.size == tracks.proportions.size

  Tracks { proportions, offsets } = tracks
  numbers = proportions.map(proportion => proportion.decimal())
  longest = numbers.map(number => number.size).max() else panic("a grid has a track")
  places = max(longest - max_whole_digits, 0)
  List.filled_by(proportions.size, i => {
    if proportions[i].is_zero() {
      exact_size(whole.zero(), copy offsets.numerators[i], copy offsets.denominator)
    } else {
      // A plain `1fr` grows to fit its content, which would take from the other tracks' shares.
      "minmax(0, {with_decimal_places(numbers[i], places)}fr)"
    }
  })
}

// Spells a percentage of the container plus some pixels, all over a divisor.
fn exact_size(take percent: Integer, take pixels: Integer, take divisor: Integer) -> Text {
  if divisor.sign() <= 0 { panic("a track's divisor is positive") }

  lowered = whole.in_lowest_terms([percent, pixels, divisor])
  size_as_given(percent: lowered[0], pixels: lowered[1], divisor: lowered[2])
}

// Spells the same, with numbers that are already in lowest terms.
fn size_as_given(percent: Integer, pixels: Integer, divisor: Integer) -> Text {
  if percent.is_zero() and exact_decimal(pixels, divisor) is some(decimal) { return "{decimal}px" }

  places = max(divisor.decimal().size - max_whole_digits, 0)
  var terms = List<Text>()
  if not percent.is_zero() {
    terms.push("{with_decimal_places(percent.decimal(), places)}%")
  }

  if not pixels.is_zero() {
    terms.push("{with_decimal_places(pixels.abs().decimal(), places)}px")
  }

  sum = terms.join(if pixels.sign() < 0 { " - " } else { " + " })
  if divisor == whole.one() {
    return if terms.size == 1 { sum } else { "calc({sum})" }
  }

  dividend = if terms.size == 1 { sum } else { "({sum})" }
  "calc({dividend} / {with_decimal_places(divisor.decimal(), places)})"
}

// Returns none if the decimal would never end.
fn exact_decimal(numerator: Integer, denominator: Integer) -> Text? {
  // Each factor of 2 or 5 needs at most one place, and adds at least one bit.
  places = Size.of(denominator.magnitude.bit_length() - 1) else panic("a denominator isn't 0")
  division = try numerator.mul(Integer.from_int(10).pow(places)).div_rem_floor(denominator)
  if not division.remainder.is_zero() { return none }
  with_decimal_places(division.quotient.decimal(), places)
}

// Divides by a power of ten by moving the point, so no digit is lost.
fn with_decimal_places(digits: Str, places: Size) -> Text {
  proved require digits.is_ascii()

  if places == 0 { return digits }

  padded = digits.pad_start(places + 1, '0')
  point = padded.size - places
  "{padded[..point]}.{padded[point..]}".without_trailing_zeros()
}

// Returns a value for grid-column or grid-row, whose lines are counted from 1.
pub fn line_range(span: Span) -> Text { "{span.start + 1} / {span.end + 1}" }
