// Checks how a layout's tracks are written, and what a browser makes of them.

import gridstyles { Layout, Page, Weight, flatten, styles }
import random
import ./helpers/browser { Element }
import ./helpers/cases { fixed, in_a_line, weighted }
import ./helpers/drawn
import ./helpers/fractions { Fraction, whole }
import ./helpers/generated { Cut, Cuts, Fixing }
import ./helpers/model { Container }
import ./helpers/pages { page_of }

fn template(property: Str, layout: Layout) -> Text {
  values = browser.cascade(browser.parse(styles(page_of(layout)).css), 0.0)
  values[(Element { grid: "p", region: none }, "grid-template-{property}")]
}

expect template("columns", cases.dashboard()) == "240px minmax(0, 3fr) minmax(0, 1fr)"
expect template("rows", cases.dashboard()) == "64px minmax(0, 1fr)"
expect styles(page_of(cases.dashboard(30, 10))) == styles(page_of(cases.dashboard()))

expect template("columns", cases.toolbar())
  == "repeat(2, 120px) calc(50% - 120px) calc(50% - 168px) 48px"

expect template("columns", cases.growing_logo()) == "240px calc(25% - 240px) 75%"
expect template("columns", cases.thirds_of(100)) == "repeat(3, calc(100px / 3)) minmax(0, 1fr)"
expect template("columns", cases.thirds_of(99)) == "repeat(3, 33px) minmax(0, 1fr)"
expect template("rows", cases.only_fixed()) == "64px 300px minmax(0, 1fr)"

expect template("rows", cases.inside_fixed([fixed(40, "a"), fixed(24, "b")]))
  == "40px 24px minmax(0, 1fr)"

test "a fixed part inside a weighted one makes the other tracks percentages, and sets a minimum" {
  css = styles(page_of(cases.fixed_inside_weighted())).css
  expect css.contains("grid-template-columns: calc(100% / 3) 101px calc((200% - 303px) / 3);")
  expect css.contains("min-width: 152px;")
}

test "fixed parts in different boxes still get proportional tracks, if those are exact" {
  left = Layout.sized_columns([fixed(10, "a"), weighted(1, "b")])
  right = Layout.sized_columns([weighted(1, "c"), fixed(20, "d")])
  expect template("columns", :columns([(2, left), (4, right)]))
    == "10px minmax(0, 1fr) minmax(0, 2fr) 20px"
}

test "a line between two blanks makes no track, even to avoid a calc" {
  expect template("columns", :sized_columns([
    (:pixels(100), :empty),
    (:weight(1), :empty),
    weighted(1, "a"),
  ])) == "calc(50% + 50px) calc(50% - 50px)"
}

test "one track that fr could say isn't enough, if it couldn't say the others" {
  right = Layout.sized_columns([(:pixels(100), :empty), (:weight(1), :empty), weighted(1, "b")])
  expect template("columns", :columns([(1, :region("a")), (1, right)]))
    == "50% calc(25% + 50px) calc(25% - 50px)"
}

test "the deepest layout that's allowed may have a fixed part at every level" {
  var layout = Layout.region("core")
  for i in 1..1_000 {
    layout = :sized_rows([fixed(2, "r{i}"), (:weight(1), layout)])
  }

  expect template("rows", layout) == "repeat(999, 2px) minmax(0, 1fr)"
}

test "from the smallest size up, a browser gives each region exactly its size" (
  cuts: Cuts,
  fixings: List<Fixing>,
  wider: u16,
  taller: u16,
) {
  layout = generated.fixed_layout_from(cuts, fixings, generated.numbered(50))
  if not model.is_crowded(layout) { expect_exact_sizes(layout, wider, taller) }
}

// Generated lists are mostly short, so this tries layouts that are all as large as those get.
test "a browser gives each region of a busy layout exactly its size" {
  var rng = random.new(1), accepted = 0
  for _ in 0..400 {
    cuts = List.filled_by(8, i => Cut {
      path: u8(rng.below(256)),
      is_row: rng.below(3) == 0,
      weight: :few(1 + rng.below(3)),
      name: u8(i),
    })

    fixings = List<Fixing>.filled_by(12, _ => {
      if rng.below(4) == 0 { :several(1 + rng.below(12)) } else { :weighted }
    })

    layout = generated.fixed_layout_from(cuts, fixings, generated.numbered(7))
    if model.is_crowded(layout) { continue }
    expect_exact_sizes(layout, rng.below(1_000), rng.below(1_000))
    accepted += 1
  }

  expect accepted > 200
}

// The container is larger than the smallest by these many thirds of a pixel.
fn expect_exact_sizes(layout: Layout, wider: Int, taller: Int) {
  smallest = drawn.smallest_container(flatten(layout))
  size = Container {
    width: smallest.width.plus(whole(wider).over(whole(3))),
    height: smallest.height.plus(whole(taller).over(whole(3))),
  }

  page = page_of(layout)
  expect browser.render_in(size, browser.parse(styles(page).css), "p", page.keyboard_order, 0.0)
    == model.requested_in(size, layout)
}

// Pixels and fr can say these tracks if those that grow are all 0 once the others fill the
// container.
fn could_be_proportional(sizes_at: fn(Fraction) -> List<Fraction>) -> Bool {
  larger = sizes_at(whole(1))
  var fixed_sizes = List<Fraction>()
  for i, size in sizes_at(whole(0)) {
    if size == larger[i] { fixed_sizes.push(size) }
  }

  sizes_at(fractions.total(fixed_sizes)).filter(size => size != whole(0)) == fixed_sizes
}

test "percentages are used only where pixels and fr wouldn't be exact" (
  cuts: Cuts,
  fixings: List<Fixing>,
) {
  layout = generated.fixed_layout_from(cuts, fixings, generated.numbered(50))
  if model.is_crowded(layout) { return }

  grid = flatten(layout)
  expect template("columns", layout).contains("%")
    != could_be_proportional(size => drawn.track_sizes(grid.columns, grid.column_offsets, size))
}

test "shares stay exact in the CSS when the proportions are too long for a float" {
  base = Layout.rows(List<(Weight, Layout)>.filled_by(40, i => {
    (1, :columns([(1, :region("r{i}")), (1_000 + i, :empty)]))
  }))

  keyboard_order = generated.numbered(40)
  css = styles(Page { name: "p", keyboard_order, base }).css
  expect browser.render(browser.parse(css), "p", keyboard_order, 0.0) == model.requested(base)
}

test "the last region of a long row is in the last track" {
  keyboard_order = generated.numbered(9_999)
  css = styles(Page { name: "p", keyboard_order, base: in_a_line(:x, keyboard_order) }).css
  expect css.contains("grid-template-columns: repeat(9999, minmax(0, 1fr));")
  expect css.contains("[data-region=\"r9998\"] \{\n  grid-column: 9999 / 10000;")
}
