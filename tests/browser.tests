// Reads the CSS that the package writes, and lays it out as a browser would. It panics on anything
// that it doesn't know. Names have to be ones that need no escaping.

import big { Integer }
import ./model { Fraction, Seen, Share }

pub data Declaration { query: Text?, selector: Text, property: Text, value: Text }

pub fn parse(css: Str) -> List<Declaration> {
  var declarations = List<Declaration>(), query: Text? = none, selector: Text? = none
  for line in css.lines().map(line => line.trim()).filter(line => line != "") {
    if line.starts_with("@media") and query is none {
      query = between("@media (", line, ") \{")
    } else if line.ends_with("\{") and selector is none {
      selector = between("", line, " \{")
    } else if line == "}" {
      if selector.take() is none and query.take() is none { panic("a stray brace") }
    } else {
      (property, value) = line.cut(':')
      declarations.push(Declaration {
        query,
        selector: selector else panic("a declaration outside a rule"),
        property,
        value: between(" ", value else "", ";"),
      })
    }
  }

  if query is not none or selector is not none { panic("an open brace") }
  declarations
}

fn between(prefix: Str, text: Str, suffix: Str) -> Text {
  rest = text.strip_prefix(prefix) else panic("no {prefix} in {text}")
  rest.strip_suffix(suffix) else panic("no {suffix} in {text}")
}

fn int(text: Str) -> Int { text.to_int() else panic("{text} isn't a number") }
fn pixels(text: Str) -> F64 { F64(int(between("", text, "px"))) }

fn applies(query: Str, width: F64) -> Bool {
  match query.words().list() {
    ["width", ">=", low] => width >= pixels(low)
    ["width", "<", high] => width < pixels(high)
    [low, "<=", "width", "<", high] => pixels(low) <= width < pixels(high)
    else => panic("an unknown query: {query}")
  }
}

// Each selector's properties at a width. Of two declarations, the later wins.
pub fn cascade(declarations: [Declaration], width: F64) -> Map<(Text, Text), Text> {
  var values = Map<(Text, Text), Text>()
  for declaration in declarations {
    if declaration.query is some(query) and not applies(query, width) { continue }
    values[(declaration.selector, declaration.property)] = declaration.value
  }

  values
}

fn decimal(text: Str) -> Fraction {
  (_, places) = text.cut('.')
  digits = Integer.parse_decimal(text.replace(".", "")) else panic("{text} isn't a number")
  model.fraction(digits, Integer.from_int(10).pow((places else "").size))
}

fn tracks(list: Str) -> List<Fraction> {
  var sizes = List<Fraction>()
  for word in list.replace(", ", ",").words() {
    (count, track) = if word.starts_with("repeat") {
      (times, repeated) = between("repeat(", word, ")").cut(',')
      (int(times), copy (repeated else ""))
    } else {
      (1, copy word)
    }

    sizes.grow_by(count, decimal(between("minmax(0,", track, "fr)")))
  }

  sizes
}

fn share(sizes: [Fraction], lines: Str) -> Share {
  [start, "/", end] = lines.words().list() else panic("not a range of lines: {lines}")
  model.share_of(sizes, int(start) - 1, int(end) - 1)
}

// Returns the regions that are shown at a width, in the order of `names`.
pub fn render(declarations: [Declaration], grid: Str, names: [Text], width: F64) -> List<Seen> {
  values = cascade(declarations, width)
  container = "[data-grid=\"{grid}\"]"
  if values[(container, "display")] != "grid" { panic("not a grid") }
  columns = tracks(values[(container, "grid-template-columns")])
  rows = tracks(values[(container, "grid-template-rows")])

  var shown = List<Seen>()
  for name in names {
    region = "{container} > [data-region=\"{name}\"]"
    if values.get((region, "display")) is some(display) {
      if display == "none !important" { continue }
      panic("the region's own display was replaced")
    }

    x = share(columns, values[(region, "grid-column")])
    shown.push(Seen { name, x, y: share(rows, values[(region, "grid-row")]) })
  }

  shown
}
