import ./grid { Offsets }

fn number(digits: Str) -> Integer { Integer.parse_decimal(digits) else panic("not a number") }

fn tracks(numbers: [Str]) -> Text {
  offsets = Offsets {
    numerators: List.filled(numbers.size, whole.zero()),
    denominator: whole.one(),
  }

  track_list(Tracks { proportions: numbers.map(digits => number(digits)), offsets })
}

expect tracks(["1", "30"]) == "minmax(0, 1fr) minmax(0, 30fr)"

expect tracks(["1", "1", "1", "2", "1"])
  == "repeat(3, minmax(0, 1fr)) minmax(0, 2fr) minmax(0, 1fr)"

test "long proportions are all scaled alike, and keep every digit" {
  expect tracks(["999999999", "1"]) == "minmax(0, 999999999fr) minmax(0, 1fr)"
  expect tracks(["123456789012", "7", "20000"])
    == "minmax(0, 123456789.012fr) minmax(0, 0.007fr) minmax(0, 20fr)"
}

test "the longest proportion sets the scale wherever it is, and however long it is" {
  zeros = "0".repeat(400)
  expect tracks(["7", "123456789{zeros}1", "3"])
    == "minmax(0, 0.{zeros}7fr) minmax(0, 123456789.{zeros}1fr) minmax(0, 0.{zeros}3fr)"
}

// Such a grid gets a warning, but some browsers can place it.
expect tracks(List<Str>.filled(25_000, "1")) == "repeat(25000, minmax(0, 1fr))"

fn spelled(percent: Str, pixels: Str, divisor: Str) -> Text {
  exact_size(number(percent), number(pixels), number(divisor))
}

expect spelled("0", "300", "3") == "100px"
expect spelled("0", "101", "2") == "50.5px"
expect spelled("0", "1", "1024") == "0.0009765625px"
expect spelled("0", "300", "250") == "1.2px"
expect spelled("0", "200", "6") == "calc(100px / 3)"
expect spelled("300", "0", "4") == "75%"
expect spelled("100", "0", "3") == "calc(100% / 3)"
expect spelled("100", "-960", "4") == "calc(25% - 240px)"
expect spelled("200", "7", "3") == "calc((200% + 7px) / 3)"

test "the numbers in a calc with a long divisor are all scaled alike, and keep every digit" {
  expect spelled("100", "-7", "999999999") == "calc((100% - 7px) / 999999999)"
  expect spelled("100", "-7", "123456789013") == "calc((0.1% - 0.007px) / 123456789.013)"
}

expect line_range(Span { start: 0, end: 2 }) == "1 / 3"
expect region_selector("home", "café 1") == `[data-grid="home"] > [data-region="café 1"]`
expect quoted("a\"b\\c\n</style>") == `"a\22 b\5c c\a \3c /style>"`

expect region_class_selector("Home_2", "side-bar") == ".Home_2 > .side-bar"
expect region_class_selector("2col", "md:w-1/2") == `.\32 col > .md\3a w-1\2f 2`
expect identifier("café") == "café"
expect identifier("a\u{202e}</b") == `a\202e \3c \2f b`

test "an identifier isn't a lone hyphen, and doesn't start as a number does" {
  expect identifier("12") == `\31 2`
  expect identifier("-12") == `-\31 2`
  expect identifier("-") == `\2d `
  for name in ["-a", "--", "--1", "_1", "a-1"] { expect identifier(name) == name }
}

// Reads a name whose escapes are all hexadecimal, and end with a space.
fn unescaped(inside: Str) -> Text {
  var text = ""
  for i, piece in inside.split('\\').list() {
    if i == 0 {
      text.add(piece)
      continue
    }

    (digits, rest) = piece.cut(' ')
    code = digits.parse_digits(16) else panic("not an escape")
    text.push_char(Char.of(u32(code)) else panic("not a character"))
    text.add(rest else panic("the escape doesn't end"))
  }

  text
}

test "every character but NUL reads back the same" {
  var name = ""
  for code in 1..=0x10ffff {
    if Char.of(u32(code)) is some(char) { name.push_char(char) }
  }

  text = quoted(name)
  expect unescaped(text[1..text.size - 1]) == name
  expect unescaped(identifier(name)) == name
}

test "any name stays inside its quotes, and reads back the same" (before: Text, after: Text) {
  name = before + each("", "\"", "\\", "\n", "\r", "\u{c}", "<") + after
  text = quoted(name)
  expect text.starts_with("\"") and text.ends_with("\"")

  inside = text[1..text.size - 1]
  expect not inside.bytes.any(byte => byte is '"' | '<' | '\n' | '\r' | 12)
  expect unescaped(inside) == name
}

test "any name's identifier reads back the same" (before: Text, after: Text) {
  name = before + each("-", "7", ".", "\\", " ", "\n", "<") + after
  expect unescaped(identifier(name)) == name
}
