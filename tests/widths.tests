// Checks generated pages by what a browser would make of their CSS.

import gridstyles { Breakpoint, Layout, Page, flatten, styles }
import ./helpers/browser { Element }
import ./helpers/cases { fixed, weighted }
import ./helpers/drawn
import ./helpers/generated { Cuts, Fixing, Narrow, page_from }
import ./helpers/model
import ./helpers/pages

fn layout_at(page: Page, width: F64) -> Layout {
  reached = page.breakpoints.filter(breakpoint => F64(breakpoint.min_width) <= width)
  reached.max_by(breakpoint => breakpoint.min_width)?.layout else page.base
}

// Every breakpoint, and the fractional widths between them.
fn widths() -> List<F64> { List.filled_by(15, halves => F64(halves) / 2.0) }

test "each width shows exactly its own layout" (base: Cuts, wider: List<(Narrow, Cuts)>) {
  page = page_from(base, wider)
  declarations = browser.parse(styles(page).css)
  for width in widths() {
    expect browser.render(declarations, "p", page.keyboard_order, width)
      == model.requested(layout_at(page, width)).sorted_by(region => region.name[..])
  }
}

test "no declaration of a page with only weights could be left out" (
  base: Cuts,
  wider: List<(Narrow, Cuts)>,
) {
  expect_no_spare_declaration(page_from(base, wider))
}

test "no declaration of a page with fixed parts could be left out" (
  base: Cuts,
  wider: List<(Narrow, Cuts)>,
  fixings: List<Fixing>,
) {
  expect_no_spare_declaration(generated.fixed_page_from(base, wider, fixings))
}

fn expect_no_spare_declaration(page: Page) {
  declarations = browser.parse(styles(page).css)
  for i in 0..declarations.size {
    var others = copy declarations
    _ = others.remove(i)
    expect widths().any(w => browser.cascade(others, w) != browser.cascade(declarations, w))
  }
}

// The model browser holds a width in a float, which has room for these and their halves.
type Wide = Int where 1 <= it <= 1 << 50

test "a breakpoint of any size takes effect at exactly its width" (first: Wide, gap: Wide) {
  second = first + gap
  page = Page {
    name: "p",
    keyboard_order: ["a", "b"],
    base: :region("a"),
    breakpoints: [
      Breakpoint { min_width: first, layout: :region("b") },
      Breakpoint { min_width: second, layout: :columns([(1, :region("a")), (2, :region("b"))]) },
    ],
  }

  declarations = browser.parse(styles(page).css)
  for width in [F64(first) - 0.5, F64(first), F64(second) - 0.5, F64(second)] {
    expect browser.render(declarations, "p", page.keyboard_order, width)
      == model.requested(layout_at(page, width))
  }
}

test "the widest breakpoint that an Int holds is spelled in full" {
  breakpoints = [Breakpoint { min_width: Int.max_value(), layout: :region("a") }]
  css = styles(Page { name: "p", keyboard_order: ["a"], base: :empty, breakpoints }).css
  expect css.contains("(width < 9223372036854775807px)")
  expect css.contains("(width >= 9223372036854775807px)")
}

fn minimums(page: Page, width: F64) -> (Text?, Text?) {
  values = browser.cascade(browser.parse(styles(page).css), width)
  container = Element { grid: "p", region: none }
  (values.get((container, "min-width")), values.get((container, "min-height")))
}

test "a minimum applies only at the widths of the layouts that need it" {
  base: Layout = :rows([(1, :region("header")), (9, :region("main"))])
  page = Page {
    name: "p",
    keyboard_order: ["header", "menu", "main", "aside"],
    base,
    breakpoints: [
      Breakpoint { min_width: 720, layout: cases.dashboard() },
      Breakpoint { min_width: 1000, layout: cases.dashboard() },
      Breakpoint { min_width: 1400, layout: base },
    ],
  }

  css = styles(page).css
  expect not css.contains("1000px")
  for width in [720.0, 1000.0, 1399.5] {
    expect minimums(page, width) == (some("240px"), some("64px"))
  }

  for width in [0.0, 719.5, 1400.0] {
    expect minimums(page, width) == (none, none)
    expect browser.render(browser.parse(css), "p", page.keyboard_order, width)
      == model.requested(base)
  }
}

fn declared_minimums(page: Page) -> List<Text> {
  browser.parse(styles(page).css)
    .filter(line => line.property.starts_with("min-"))
    .map(line => "{line.query else "always"}, {line.property}: {line.value}")
}

test "each minimum is declared once for each range of widths where it's the same" {
  page = Page {
    ..pages.page_of(cases.toolbar()),
    breakpoints: [Breakpoint { min_width: 900, layout: :sized_rows([fixed(64, "logo")]) }],
  }

  expect declared_minimums(page) == ["always, min-height: 64px", "width < 900px, min-width: 336px"]
}

test "a minimum that comes back at a wider screen is declared again" {
  base = Layout.sized_rows([fixed(64, "a"), weighted(1, "b")])
  page = Page {
    ..pages.page_of(base),
    breakpoints: [
      Breakpoint { min_width: 720, layout: :sized_rows([fixed(200, "a"), weighted(1, "b")]) },
      Breakpoint { min_width: 1200, layout: base },
    ],
  }

  expect declared_minimums(page) == [
    "width < 720px, min-height: 64px",
    "720px <= width < 1200px, min-height: 200px",
    "width >= 1200px, min-height: 64px",
  ]
}

test "in a tiny window, each width shows its own layout at its smallest size" (
  base: Cuts,
  wider: List<(Narrow, Cuts)>,
  fixings: List<Fixing>,
) {
  page = generated.fixed_page_from(base, wider, fixings)
  declarations = browser.parse(styles(page).css)
  for width in widths() {
    layout = layout_at(page, width)
    size = drawn.smallest_container(flatten(layout))
    expect browser.render_in(model.sized(0, 0), declarations, "p", page.keyboard_order, width)
      == model.requested_in(size, layout).sorted_by(region => region.name[..])
  }

  expect not declarations.any(line => line.value == "0px")
}
