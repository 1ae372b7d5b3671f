expect region_attribute_selector("home", "café 1") == `[data-grid="home"] > [data-region="café 1"]`
expect quoted("a\"b\\c\n</style>") == `"a\22 b\5c c\a \3c /style>"`

expect region_class_selector("Home_2", "side-bar") == ".Home_2 > .side-bar"
expect region_class_selector("2col", "md:w-1/2") == `.\32 col > .md\3a w-1\2f 2`
expect identifier("café") == "café"
expect identifier("a\u{202e}</b") == `a\202e \3c \2f b`

test "an identifier isn't a lone hyphen, and doesn't start as a number does" {
  expect identifier("12") == `\31 2`
  expect identifier("-12") == `-\31 2`
  expect identifier("-") == `\2d `
  for name in ["-a", "--", "--1", "_1", "a-1"] { expect identifier(name) == name }
}

// Reads a name whose escapes are all hexadecimal, and end with a space.
fn unescaped(inside: Str) -> Text {
  var text = ""
  for i, piece in inside.split('\\').list() {
    if i == 0 {
      text.add(piece)
      continue
    }

    (digits, rest) = piece.cut(' ')
    code = digits.parse_digits(16) else panic("not an escape")
    text.push_char(Char.of(u32(code)) else panic("not a character"))
    text.add(rest else panic("the escape doesn't end"))
  }

  text
}

test "every character but NUL reads back the same" {
  var name = ""
  for code in 1..=0x10ffff {
    if Char.of(u32(code)) is some(char) { name.push_char(char) }
  }

  text = quoted(name)
  expect unescaped(text[1..text.size - 1]) == name
  expect unescaped(identifier(name)) == name
}

test "any name stays inside its quotes, and reads back the same" (before: Text, after: Text) {
  name = before + each("", "\"", "\\", "\n", "\r", "\u{c}", "<") + after
  text = quoted(name)
  expect text.starts_with("\"") and text.ends_with("\"")

  inside = text[1..text.size - 1]
  expect not inside.bytes.any(byte => byte is '"' | '<' | '\n' | '\r' | 12)
  expect unescaped(inside) == name
}

test "any name's identifier reads back the same" (before: Text, after: Text) {
  name = before + each("-", "7", ".", "\\", " ", "\n", "<") + after
  expect unescaped(identifier(name)) == name
}
