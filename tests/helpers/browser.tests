// Reads the CSS that the package writes, and lays it out as a browser would. It panics on anything
// that it doesn't know.

import big { Integer }
import gridstyles { Selectors }
import ./fractions { Fraction, larger, whole }
import ./model { Container, Seen, Share }

// What a selector matches: a grid's container, or one of its regions.
pub data Element { grid: Text, region: Text? }

pub data Declaration { query: Text?, element: Element, property: Text, value: Text }

// Every selector has to be of the given kind.
pub fn parse(css: Str, selectors: Selectors = :attributes) -> List<Declaration> {
  if css.lower_ascii().contains("</style") { panic("the <style> element ends early") }

  var declarations = List<Declaration>(), query: Text? = none, element: Element? = none
  for line in css.lines().map(line => line.trim()).filter(line => line != "") {
    if line.starts_with("@media") and query is none {
      query = between("@media (", line, ") \{")
    } else if line.ends_with("\{") and element is none {
      element = match selectors {
        :attributes => selected(between("", line, " \{"))
        :classes => selected_by_class(line)
      }
    } else if line == "}" {
      if element.take() is none and query.take() is none { panic("a stray brace") }
    } else {
      (property, value) = line.cut(':')
      declarations.push(Declaration {
        query,
        element: element else panic("a declaration outside a rule"),
        property,
        value: between(" ", value else "", ";"),
      })
    }
  }

  if query is not none or element is not none { panic("an open brace") }
  declarations
}

fn selected(selector: Str) -> Element {
  (grid, rest) = string(between("[data-grid=", selector, "]"))
  if rest == "" { return Element { grid, region: none } }

  (region, extra) = string(between("] > [data-region=", rest, ""))
  if extra != "" { panic("{extra} follows a name in {selector}") }
  Element { grid, region }
}

// It's given the brace too, since an escape at the end of a name could swallow the space before it.
fn selected_by_class(line: Str) -> Element {
  (grid, rest) = identifier(between(".", line, ""))
  if rest == " \{" { return Element { grid, region: none } }

  (region, extra) = identifier(between(" > .", rest, ""))
  if extra != " \{" { panic("{extra} follows a name in {line}") }
  Element { grid, region }
}

// Reads an identifier by the rules of CSS Syntax Level 3, and returns it and the text that follows.
fn identifier(text: Str) -> (Text, Text) {
  first = text.trim_prefix("-").get(0) else panic("no identifier: {text}")
  if not (first.is_letter() or first >= 128 or first is '_' | '-' | '\\') {
    panic("not the start of an identifier: {text}")
  }

  var rest: Text = text, value = ""
  while rest.bytes.decode_char(0) is some((char, size)) {
    if char == '\\' {
      (meant, after) = escape(rest[size..])
      value.push_char(meant)
      rest = after
    } else if Int(char) >= 128 or char is 'a'..='z' | 'A'..='Z' | '0'..='9' | '_' | '-' {
      value.push_char(char)
      rest = rest[size..]
    } else {
      break
    }
  }

  (value, rest)
}

// Reads a string by the rules of CSS Syntax Level 3, and returns it and the text that follows it.
fn string(text: Str) -> (Text, Text) {
  var rest = between("\"", text, ""), value = ""
  loop {
    (char, size) = rest.bytes.decode_char(0) else panic("a string doesn't end: {text}")
    rest = rest[size..]
    match char {
      '"' => return (value, rest)
      '\n' | '\r' | '\u{c}' => panic("a line ends inside a string: {text}")
      '\\' => {
        (meant, after) = escape(rest)
        value.push_char(meant)
        rest = after
      }
      else => value.push_char(char)
    }
  }
}

// Reads what follows a backslash. An escape has up to six digits, and swallows one space after
// them.
fn escape(text: Str) -> (Char, Text) {
  digits = min(text.skip(0, hexadecimal), 6)
  code = text[..digits].parse_digits(16) else panic("an unknown escape: {text}")
  char = Char.of(u32(code)) else panic("not a character: {text}")
  (char, text[digits..].trim_prefix(" "))
}

const hexadecimal = ascii_set("0123456789abcdefABCDEF")

fn between(prefix: Str, text: Str, suffix: Str) -> Text {
  rest = text.strip_prefix(prefix) else panic("no {prefix} in {text}")
  rest.strip_suffix(suffix) else panic("no {suffix} in {text}")
}

fn int(text: Str) -> Int { text.to_int() else panic("{text} isn't a number") }
fn pixels(text: Str) -> F64 { F64(int(between("", text, "px"))) }

fn applies(query: Str, width: F64) -> Bool {
  match query.words().list() {
    ["width", ">=", low] => width >= pixels(low)
    ["width", "<", high] => width < pixels(high)
    [low, "<=", "width", "<", high] => pixels(low) <= width < pixels(high)
    else => panic("an unknown query: {query}")
  }
}

// Each element's properties at a width. Of two declarations, the later wins.
pub fn cascade(declarations: [Declaration], width: F64) -> Map<(Element, Text), Text> {
  var values = Map<(Element, Text), Text>()
  for declaration in declarations {
    if declaration.query is some(query) and not applies(query, width) { continue }
    values[(declaration.element, declaration.property)] = declaration.value
  }

  values
}

fn decimal(text: Str) -> Fraction {
  (_, places) = text.cut('.')
  digits = Integer.parse_decimal(text.replace(".", "")) else panic("{text} isn't a number")
  fractions.fraction(digits, Integer.from_int(10).pow((places else "").size))
}

// Splits at each space that isn't inside parentheses.
fn outer_words(text: Str) -> List<Text> {
  var words: List<Text> = [""], depth = 0
  for char in text.chars {
    if char == '(' { depth += 1 } else if char == ')' { depth -= 1 }
    if char == ' ' and depth == 0 { words.push("") } else { words[words.size - 1].push_char(char) }
  }

  words
}

// Works out a length, or the inside of a calc(), in a container of this size.
fn length(text: Str, container: Fraction) -> Fraction {
  match outer_words(text) {
    [a, "+", b] => length(a, container).plus(length(b, container))
    [a, "-", b] => length(a, container).minus(length(b, container))
    [a, "/", b] => length(a, container).over(decimal(b))
    [term] if term.ends_with(")") => length(between("(", term, ")"), container)
    [term] if term.ends_with("%") =>
      decimal(between("", term, "%")).times(container).over(whole(100))
    else => decimal(between("", text, "px"))
  }
}

type Track = flexible(Fraction) | fixed(Fraction)

fn track(text: Str, container: Fraction) -> Track {
  if text.starts_with("minmax") {
    return :flexible(decimal(between("minmax(0, ", text, "fr)")))
  }

  if text.starts_with("(") { panic("a sum outside a calc(): {text}") }
  :fixed(larger(whole(0), length(text.trim_prefix("calc"), container)))
}

fn track_sizes(list: Str, container: Fraction) -> List<Fraction> {
  var tracks = List<Track>()
  for word in outer_words(list) {
    if word.starts_with("repeat") {
      (times, repeated) = between("repeat(", word, ")").cut_text(", ")
      tracks.grow_by(int(times), track(repeated else "", container))
    } else {
      tracks.push(track(word, container))
    }
  }

  var left = container, factors = whole(0)
  for each in tracks {
    match each {
      :flexible(factor) => factors = factors.plus(factor)
      :fixed(size) => left = left.minus(size)
    }
  }

  // Factors that add up to less than 1 don't take all that's left.
  one_fr = larger(whole(0), left).over(larger(whole(1), factors))
  tracks.map(each => match each {
    :flexible(factor) => factor.times(one_fr)
    :fixed(size) => size
  })
}

fn share(sizes: [Fraction], lines: Str) -> Share {
  [start, "/", end] = lines.words().list() else panic("not a range of lines: {lines}")
  model.share_of(sizes, int(start) - 1, int(end) - 1)
}

pub fn render(declarations: [Declaration], grid: Str, names: [Text], width: F64) -> List<Seen> {
  render_in(model.sized(1, 1), declarations, grid, names, width)
}

// Returns the regions that are shown at a screen width, in the order of `names`, if the page's own
// styles give the container this size.
pub fn render_in(
  size: Container,
  declarations: [Declaration],
  grid: Str,
  names: [Text],
  width: F64,
) -> List<Seen> {
  values = cascade(declarations, width)
  container = Element { grid, region: none }
  if values[(container, "display")] != "grid" { panic("not a grid") }
  inner = Container {
    width: larger(length(values.get((container, "min-width")) else "0px", size.width), size.width),
    height: larger(
      length(values.get((container, "min-height")) else "0px", size.height),
      size.height,
    ),
  }

  columns = track_sizes(values[(container, "grid-template-columns")], inner.width)
  rows = track_sizes(values[(container, "grid-template-rows")], inner.height)

  var shown = List<Seen>()
  for name in names {
    region = Element { grid, region: name }
    if values.get((region, "display")) is some(display) {
      if display == "none !important" { continue }
      panic("the region's own display was replaced")
    }

    x = share(columns, values[(region, "grid-column")])
    shown.push(Seen { name, x, y: share(rows, values[(region, "grid-row")]) })
  }

  shown
}
