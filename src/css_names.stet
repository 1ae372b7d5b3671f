// Which names CSS can select, and how they're escaped in its selectors.

pub fn grid_attribute_selector(grid_name: Str) -> Text {
  claim result == "[data-grid=" + quoted(grid_name) + "]"

  "[data-grid={quoted(grid_name)}]"
}

// It matches only children, so a grid inside a region may use the same names.
pub fn region_attribute_selector(grid_name: Str, region_name: Str) -> Text {
  claim result
    == grid_attribute_selector(grid_name) + " > [data-region=" + quoted(region_name) + "]"

  "{grid_attribute_selector(grid_name)} > [data-region={quoted(region_name)}]"
}

pub fn grid_class_selector(grid_name: Str) -> Text {
  claim result == "." + identifier(grid_name)

  ".{identifier(grid_name)}"
}

pub fn region_class_selector(grid_name: Str, region_name: Str) -> Text {
  claim result == grid_class_selector(grid_name) + " > ." + identifier(region_name)

  "{grid_class_selector(grid_name)} > .{identifier(region_name)}"
}

// CSS reads a NUL as U+FFFD even if it's escaped, so two names could select the same element.
pub fn can_quote(name: Str) -> Bool { not name.has(0) }

// HTML splits a class attribute at ASCII whitespace, so no escape would make such a name match.
pub fn can_be_class(name: Str) -> Bool {
  name != "" and not name.bytes.any(byte => byte.is_space())
}

// It's one CSS string. Nothing inside it could end the string, its line or a <style> element, and
// its last quote isn't escaped.
spec fn is_one_string(text: [u8]) -> Bool {
  text.size >= 2
    and text[0] == '"'
    and text[text.size - 1] == '"'
    and stays_inside(text[1..text.size - 1])
}

spec fn stays_inside(inside: [u8]) -> Bool {
  (every byte in inside { byte is not '"' | '<' | '\n' | '\r' | 12 })
    and (inside.size == 0 or inside[inside.size - 1] != '\\')
}

// Returns a CSS string. "<" is escaped too, so that a name can't close a <style> element.
fn quoted(name: Str) -> Text {
  claim is_one_string(result)

  var text = "\""
  for char in name.chars {
    // The string is open, and a quote would close it.
    invariant text.size >= 1 and text[0] == '"' and stays_inside(text.bytes[1..])

    if char is '"' | '\\' | '<' or char.is_unsafe_to_print() {
      text.add(escaped(char))
    } else {
      text.push_char(char)
    }
  }

  text + "\""
}

// It's one CSS identifier, so nothing in it could end the selector, its line or a <style> element.
spec fn is_one_identifier(text: [u8]) -> Bool {
  text.size > 0 and text != "-" and not starts_as_a_number(text) and has_only_name_parts(text)
}

spec fn starts_as_a_number(text: [u8]) -> Bool {
  (text.size >= 1 and text[0] is '0'..='9')
    or (text.size >= 2 and text[0] == '-' and text[1] is '0'..='9')
}

// Each byte may be in an identifier as it is, or is part of a whole escape.
spec fn has_only_name_parts(text: [u8]) -> Bool {
  every at in 0..text.size {
    text[at] is 'a'..='z' | 'A'..='Z' | '0'..='9' | '-' | '_' | 128..=255 or any start in 0..=at {
      any end in at + 1..=text.size { is_escape(text, start, end) }
    }
  }
}

// From `start` up to `end`, there's a backslash, one to six digits and a space.
spec fn is_escape(text: [u8], start: Int, end: Int) -> Bool {
  0 <= start
    and end <= text.size
    and 3 <= end - start <= 8
    and text[start] == '\\'
    and text[end - 1] == ' '
    and every at in start + 1..end - 1 { text[at] is '0'..='9' | 'a'..='f' }
}

// Returns a CSS identifier. One can't be a lone hyphen, or start as a number does.
fn identifier(name: Str) -> Text {
  claim name == "" or is_one_identifier(result)

  if name == "-" { return escaped('-') }

  var text = ""
  for char in name.chars {
    invariant has_only_name_parts(text) and not starts_as_a_number(text)

    // So the result is empty, or a lone hyphen, only if the name is.
    invariant if text == "" or text == "-" { text + _rest == name }

    starts_a_number = char.is_digit() and (text == "" or text == "-")
    if is_name_char(char) and not starts_a_number {
      text.push_char(char)
    } else {
      text.add(escaped(char))
    }
  }

  text
}

fn is_name_char(char: Char) -> Bool {
  char is 'a'..='z' | 'A'..='Z' | '0'..='9' | '-' | '_'
    or (Int(char) >= 128 and not char.is_unsafe_to_print())
}

// The space ends the escape, and CSS reads it as part of it.
fn escaped(char: Char) -> Text {
  claim is_escape(result, 0, result.size)

  "\\{Int(char).to_radix(16, 1)} "
}
