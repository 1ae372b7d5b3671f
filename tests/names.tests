// Checks that no name can break the stylesheet, or style some other element.

import gridstyles { Breakpoint, Layout, Page, Selectors, styles }
import ./helpers/browser { Element }
import ./helpers/model

// The page has base styles, overrides and a hidden region, so a name is written in each of them.
fn expect_only_its_own_elements(
  grid: Text,
  first: Text,
  second: Text,
  selectors: Selectors = :attributes,
) {
  keyboard_order: List<Text> = [first, second]
  base = Layout.region(first)
  wide: Layout = :columns([(1, :region(first)), (2, :region(second))])
  breakpoints = [Breakpoint { min_width: 600, layout: wide }]
  page = Page { name: grid, keyboard_order, base, breakpoints, selectors }
  declarations = browser.parse(styles(page).css, selectors)

  expect Set.of(declarations.map(declaration => declaration.element)) == Set.of([
    Element { grid, region: none },
    Element { grid, region: first },
    Element { grid, region: second },
  ])

  expect browser.render(declarations, grid, keyboard_order, 0.0) == model.requested(base)
  expect browser.render(declarations, grid, keyboard_order, 600.0) == model.requested(wide)
}

test "a name that's written to attack the stylesheet is only a name" {
  name = each(
    "",
    " padded ",
    `"], body, [x="`,
    `"] { } body { display: none } [x="`,
    `ends in \`,
    `\62 `,  // Unescaped, this would be the other region's name.
    `"abc`,  // These letters are digits too, and mustn't become part of the escape.
    `" a`,
    "two\nlines",
    "</STYLE><script>",
    "/* open",
    "\u{202e}\u{2028}\u{10ffff}",
  )

  expect_only_its_own_elements(name, "a", "b")
  expect_only_its_own_elements("p", name, "b")
  expect_only_its_own_elements(name, "b", name)
}

test "every ASCII character but NUL may be in a name" {
  name = "{Char(u8(each(1..128)))}0"
  expect_only_its_own_elements(name, name, "b")
}

test "names that look alike are different regions" {
  (first, second) = each(("Nav", "nav"), ("nav", "nav "), ("\u{e9}", "e\u{301}"), ("\r", "\n"))
  expect_only_its_own_elements("p", first, second)
}

type Name = Text where not it.has(0)

test "any names style their own elements, and no others" (grid: Name, first: Name, second: Name) {
  if first != second { expect_only_its_own_elements(grid, first, second) }
}

test "a class that's written to attack the stylesheet, or has CSS's punctuation, is only a name" {
  name = each(
    "a,body",
    "a\{}body\{display:none}.x",
    "a.b",
    "a>*",
    "md:hover",
    "w-1/2",
    `ends-in-\`,
    `\62`,   // Unescaped, this would be the other region's name.
    ".abc",  // These letters are digits too, and mustn't become part of the escape.
    "2col",
    "-2",
    "-",
    "--",
    "-->",
    "</STYLE><script>",
    "/*",
    "a\u{a0}b\u{b}",  // HTML doesn't split a class at these spaces.
    "\u{202e}\u{2028}\u{10ffff}",
  )

  expect_only_its_own_elements(name, "a", "b", :classes)
  expect_only_its_own_elements("p", name, "b", :classes)
  expect_only_its_own_elements("p", "b", name, :classes)
}

test "every ASCII character but NUL and whitespace may be anywhere in a class" {
  byte = u8(each(1..128))
  if byte is ' ' | '\t' | '\n' | '\r' | 12 { return }

  char = Char(byte)
  expect_only_its_own_elements("{char}", "-{char}", "a{char}0", :classes)
}

test "classes that look alike are different regions" {
  (first, second) = each(("Nav", "nav"), ("\u{e9}", "e\u{301}"), ("1", `\31`), ("a", "P"))
  expect_only_its_own_elements("p", first, second, :classes)
}

test "any names are refused as classes, or style their own elements and no others" (
  grid: Name,
  first: Name,
  second: Name,
) {
  if first == second { return }

  // These are the classes that a browser finds, if each name is an element's class attribute.
  names: List<Text> = [grid, first, second]
  found = names.map(name => name.words().map(word => Text(word)))
  if found == names.map(name => List.filled(1, name)) and Set.of(names).size == 3 {
    expect_only_its_own_elements(grid, first, second, :classes)
  } else {
    page = Page { name: grid, keyboard_order: [first, second], base: :empty, selectors: :classes }
    expect styles(page) fails :not_a_class(_) | :shares_page_class(_)
  }
}
