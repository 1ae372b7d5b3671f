// Layouts that several tests share.

import gridstyles { Axis, Extent, FixedSize, Layout, Weight }

pub fn fixed(size: FixedSize, name: Str) -> (Extent, Layout) { (:pixels(size), :region(name)) }
pub fn weighted(weight: Weight, name: Str) -> (Extent, Layout) { (:weight(weight), :region(name)) }

// These regions have equal shares, from left to right for :x, or from top to bottom for :y.
pub fn in_a_line(axis: Axis, names: [Text]) -> Layout {
  parts = List<(Weight, Layout)>.filled_by(names.size, i => (1, :region(names[i])))
  if axis is :x { :columns(parts) } else { :rows(parts) }
}

// A fixed header above a fixed menu, with main and aside in these proportions.
pub fn dashboard(main: Weight = 3, aside: Weight = 1) -> Layout {
  body =
    Layout.sized_columns([fixed(240, "menu"), weighted(main, "main"), weighted(aside, "aside")])
  :sized_rows([fixed(64, "header"), (:weight(1), body)])
}

// The edge between left and right meets avatar's as the container narrows.
pub fn toolbar() -> Layout {
  bar = Layout.sized_columns([fixed(120, "logo"), weighted(1, "search"), fixed(48, "avatar")])
  body = Layout.sized_columns([fixed(240, "menu"), weighted(1, "left"), weighted(1, "right")])
  :sized_rows([(:pixels(64), bar), (:weight(1), body)])
}

// The logo is wider than the menu below it, but only in a wide container.
pub fn growing_logo() -> Layout {
  bar: Layout = :columns([(1, :region("logo")), (3, :region("search"))])
  :rows([(1, bar), (9, :sized_columns([fixed(240, "menu"), weighted(1, "main")]))])
}

pub fn thirds_of(size: FixedSize) -> Layout {
  thirds: Layout = :columns([(1, :region("a")), (1, :region("b")), (1, :region("c"))])
  :sized_columns([(:pixels(size), thirds), weighted(1, "d")])
}

pub fn fixed_inside_weighted() -> Layout {
  :columns([(1, :region("a")), (2, :sized_columns([fixed(101, "b"), weighted(1, "c")]))])
}

pub fn only_fixed() -> Layout { :sized_rows([fixed(64, "header"), fixed(300, "chart")]) }

// These parts are inside one of 64 pixels.
pub fn inside_fixed(take parts: List<(Extent, Layout)>) -> Layout {
  :sized_rows([(:pixels(64), :sized_rows(parts)), weighted(1, "c")])
}

pub fn two_stacks() -> Layout {
  left = Layout.sized_rows([fixed(100, "a"), weighted(1, "b")])
  :columns([(1, left), (1, :rows([(1, :region("c")), (1, :region("d"))]))])
}

// Fixed blanks part two rows, whose weights are nearly in the same proportions.
pub fn with_gutters() -> Layout {
  top = Layout.sized_columns([weighted(1, "a"), (:pixels(16), :empty), weighted(2, "b")])
  bottom = Layout.sized_columns([weighted(33, "c"), (:pixels(16), :empty), weighted(67, "d")])
  :rows([(1, top), (1, bottom)])
}

pub fn header_and_main() -> Layout { :rows([(1, :region("header")), (9, :region("main"))]) }
