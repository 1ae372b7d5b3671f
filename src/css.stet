// How tracks, spans and names are spelled in CSS.

import big { Integer }
import ./grid { Span }

// Browsers hold an fr value in a float, which a long enough whole number would overflow.
const max_whole_digits = 9

// Returns a value for grid-template-columns or grid-template-rows.
pub fn track_list(tracks: [Integer]) -> Text {
  numbers = tracks.map(track => track.decimal())
  longest = numbers.map(number => number.size).max() else panic("a grid has a track")
  places = max(longest - max_whole_digits, 0)

  var words = List<Text>()
  for run in numbers.chunks_by(number => number[..]) {
    // A plain `1fr` grows to fit its content, which would take from the other tracks' shares.
    track = "minmax(0, {with_decimal_places(run[0], places)}fr)"
    words.push(if run.size == 1 { track } else { "repeat({run.size}, {track})" })
  }

  words.join(" ")
}

// Divides by a power of ten by moving the point, so no digit is lost.
fn with_decimal_places(digits: Str, places: Size) -> Text {
  proved require digits.is_ascii()

  if places == 0 { return digits }

  padded = digits.pad_start(places + 1, '0')
  point = padded.size - places
  "{padded[..point]}.{padded[point..]}".without_trailing_zeros()
}

// Returns a value for grid-column or grid-row, whose lines are counted from 1.
pub fn line_range(span: Span) -> Text { "{span.start + 1} / {span.end + 1}" }

pub fn grid_selector(grid_name: Str) -> Text {
  claim result == "[data-grid=" + quoted(grid_name) + "]"

  "[data-grid={quoted(grid_name)}]"
}

// It matches only children, so a grid inside a region may use the same names.
pub fn region_selector(grid_name: Str, region_name: Str) -> Text {
  claim result == grid_selector(grid_name) + " > [data-region=" + quoted(region_name) + "]"

  "{grid_selector(grid_name)} > [data-region={quoted(region_name)}]"
}

// CSS reads a NUL as U+FFFD even if it's escaped, so two names could select the same element.
pub fn can_quote(name: Str) -> Bool { not name.has(0) }

// It's one CSS string. Nothing inside it could end the string, its line or a <style> element, and
// its last quote isn't escaped.
spec fn is_one_string(text: [u8]) -> Bool {
  text.size >= 2
    and text[0] == '"'
    and text[text.size - 1] == '"'
    and stays_inside(text[1..text.size - 1])
}

spec fn stays_inside(inside: [u8]) -> Bool {
  (every byte in inside { byte is not '"' | '<' | '\n' | '\r' | 12 })
    and (inside.size == 0 or inside[inside.size - 1] != '\\')
}

// Returns a CSS string. "<" is escaped too, so that a name can't close a <style> element.
fn quoted(name: Str) -> Text {
  claim is_one_string(result)

  var text = "\""
  for char in name.chars {
    invariant text.size >= 1 and text[0] == '"' and stays_inside(text.bytes[1..])

    if char is '"' | '\\' | '<' or char.is_unsafe_to_print() {
      text.add("\\{Int(char).to_radix(16, 1)} ")
    } else {
      text.push_char(char)
    }
  }

  text + "\""
}
