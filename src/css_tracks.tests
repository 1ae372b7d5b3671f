import ./grid { Offsets }

fn number(digits: Str) -> Integer { Integer.parse_decimal(digits) else panic("not a number") }

fn tracks(numbers: [Str]) -> Text {
  offsets = Offsets {
    numerators: List.filled(numbers.size, whole.zero()),
    denominator: whole.one(),
  }

  track_list(Tracks { proportions: numbers.map(digits => number(digits)), offsets })
}

expect tracks(["1", "30"]) == "minmax(0, 1fr) minmax(0, 30fr)"

expect tracks(["1", "1", "1", "2", "1"])
  == "repeat(3, minmax(0, 1fr)) minmax(0, 2fr) minmax(0, 1fr)"

test "long proportions are all scaled alike, and keep every digit" {
  expect tracks(["999999999", "1"]) == "minmax(0, 999999999fr) minmax(0, 1fr)"
  expect tracks(["123456789012", "7", "20000"])
    == "minmax(0, 123456789.012fr) minmax(0, 0.007fr) minmax(0, 20fr)"
}

test "the longest proportion sets the scale wherever it is, and however long it is" {
  zeros = "0".repeat(400)
  expect tracks(["7", "123456789{zeros}1", "3"])
    == "minmax(0, 0.{zeros}7fr) minmax(0, 123456789.{zeros}1fr) minmax(0, 0.{zeros}3fr)"
}

// Such a grid gets a warning, but some browsers can place it.
expect tracks(List<Str>.filled(25_000, "1")) == "repeat(25000, minmax(0, 1fr))"

fn spelled(percent: Str, pixels: Str, divisor: Str) -> Text {
  exact_size(number(percent), number(pixels), number(divisor))
}

expect spelled("0", "300", "3") == "100px"
expect spelled("0", "101", "2") == "50.5px"
expect spelled("0", "1", "1024") == "0.0009765625px"
expect spelled("0", "300", "250") == "1.2px"
expect spelled("0", "200", "6") == "calc(100px / 3)"
expect spelled("300", "0", "4") == "75%"
expect spelled("100", "0", "3") == "calc(100% / 3)"
expect spelled("100", "-960", "4") == "calc(25% - 240px)"
expect spelled("200", "7", "3") == "calc((200% + 7px) / 3)"

test "the numbers in a calc with a long divisor are all scaled alike, and keep every digit" {
  expect spelled("100", "-7", "999999999") == "calc((100% - 7px) / 999999999)"
  expect spelled("100", "-7", "123456789013") == "calc((0.1% - 0.007px) / 123456789.013)"
}

expect line_range(Span { start: 0, end: 2 }) == "1 / 3"
