// Checks generated pages by what a browser would make of their CSS.

import gridstyles { Breakpoint, Layout, Page, Weight, styles }
import ./browser
import ./model { Cuts, Narrow, page_from }

fn layout_at(page: Page, width: F64) -> Layout {
  reached = page.breakpoints.filter(breakpoint => F64(breakpoint.min_width) <= width)
  reached.max_by(breakpoint => breakpoint.min_width)?.layout else page.base
}

// Every breakpoint, and the fractional widths between them.
fn widths() -> List<F64> { List.filled_by(15, halves => F64(halves) / 2.0) }

test "each width shows exactly its own layout" (base: Cuts, wider: List<(Narrow, Cuts)>) {
  page = page_from(base, wider)
  declarations = browser.parse(styles(page).css)
  for width in widths() {
    expect browser.render(declarations, "p", page.keyboard_order, width)
      == model.requested(layout_at(page, width)).sorted_by(region => region.name[..])
  }
}

test "no declaration could be left out" (base: Cuts, wider: List<(Narrow, Cuts)>) {
  declarations = browser.parse(styles(page_from(base, wider)).css)
  for i in 0..declarations.size {
    var others = copy declarations
    _ = others.remove(i)
    expect widths().any(w => browser.cascade(others, w) != browser.cascade(declarations, w))
  }
}

test "shares stay exact in the CSS when the proportions are too long for a float" {
  base = Layout.rows(List<(Weight, Layout)>.filled_by(40, i => {
    (1, :columns([(1, :region("r{i}")), (1_000 + i, :empty)]))
  }))

  keyboard_order = model.numbered(40)
  css = styles(Page { name: "p", keyboard_order, base }).css
  expect browser.render(browser.parse(css), "p", keyboard_order, 0.0) == model.requested(base)
}

// The model browser holds a width in a float, which has room for these and their halves.
type Wide = Int where 1 <= it <= 1 << 50

test "a breakpoint of any size takes effect at exactly its width" (first: Wide, gap: Wide) {
  second = first + gap
  page = Page {
    name: "p",
    keyboard_order: ["a", "b"],
    base: :region("a"),
    breakpoints: [
      Breakpoint { min_width: first, layout: :region("b") },
      Breakpoint { min_width: second, layout: :columns([(1, :region("a")), (2, :region("b"))]) },
    ],
  }

  declarations = browser.parse(styles(page).css)
  for width in [F64(first) - 0.5, F64(first), F64(second) - 0.5, F64(second)] {
    expect browser.render(declarations, "p", page.keyboard_order, width)
      == model.requested(layout_at(page, width))
  }
}

test "the widest breakpoint that an Int holds is spelled in full" {
  breakpoints = [Breakpoint { min_width: Int.max_value(), layout: :region("a") }]
  css = styles(Page { name: "p", keyboard_order: ["a"], base: :empty, breakpoints }).css
  expect css.contains("(width < 9223372036854775807px)")
  expect css.contains("(width >= 9223372036854775807px)")
}

test "the last region of a long row is in the last track" {
  keyboard_order = model.numbered(9_999)
  parts = List<(Weight, Layout)>.filled_by(9_999, i => (1, :region(keyboard_order[i])))
  css = styles(Page { name: "p", keyboard_order, base: :columns(parts) }).css
  expect css.contains("grid-template-columns: repeat(9999, minmax(0, 1fr));")
  expect css.contains("[data-region=\"r9998\"] \{\n  grid-column: 9999 / 10000;")
}
