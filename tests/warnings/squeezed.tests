// Checks the warning about regions that fixed parts leave under a pixel.

import big { Integer }
import gridstyles { Layout, SqueezedRegion, Squeezing, styles }
import ../helpers/cases { fixed, weighted }
import ../helpers/pages { page_of, starting_at, warnings_of }

fn between_sidebars(aside: gridstyles.FixedSize) -> Layout {
  :sized_columns([fixed(160, "menu"), weighted(1, "main"), fixed(aside, "aside")])
}

test "a region that fixed parts leave no width is warned about" {
  expect warnings_of(page_of(between_sidebars(160), :by_nesting))
    == [`the layout from 0px leaves ["main"] under a pixel in a container of 320px by 320px`]
}

test "a region with one pixel on its layout's least screen isn't squeezed" {
  expect warnings_of(page_of(between_sidebars(159), :by_nesting)) == []
  expect warnings_of(starting_at(321, between_sidebars(160), :by_nesting)) == []
}

test "regions that fixed parts leave no height share one warning" {
  body = Layout.sized_columns([weighted(3, "main"), weighted(1, "aside")])
  expect warnings_of(page_of(:sized_rows([fixed(400, "hero"), (:weight(1), body)]), :by_nesting))
    == [
      `the layout from 0px leaves ["main", "aside"] under a pixel in a container of 320px by 400px`,
    ]
}

test "a fixed header gets no warning, and keeps its minimum" {
  page = page_of(:sized_rows([fixed(64, "header"), weighted(1, "main")]), :by_nesting)
  expect warnings_of(page) == []
  expect styles(page).css.contains("min-height: 64px;")
}

test "a fraction of a pixel is too little, in a container that's enlarged to the smallest width" {
  left = Layout.sized_columns([fixed(400, "a"), weighted(1, "b")])
  expect warnings_of(page_of(:columns([(3, left), (4, :region("c"))]), :by_nesting)) == [
    "the layout from 0px scrolls sideways, since it needs 934px",
    `the layout from 0px leaves ["b"] under a pixel in a container of 934px by 320px`,
  ]
}

test "a thin region isn't squeezed if fixed parts only took from its height" {
  body = Layout.sized_columns([weighted(1, "b"), weighted(999, "c")])
  expect warnings_of(page_of(:sized_rows([fixed(64, "a"), (:weight(1), body)]), :by_nesting)) == []
}

fn squeezed_names(layout: Layout) -> List<Text> {
  styles(page_of(layout)).warnings.flat_map(warning => match warning {
    :squeezed(squeezing) => squeezing.regions.map(region => region.name)
    else => []
  })
}

test "fixed parts can squeeze a region inside another fixed part" {
  inner = Layout.sized_columns([fixed(99, "a"), weighted(1, "b"), weighted(1, "c")])
  expect squeezed_names(:sized_columns([(:pixels(100), inner), weighted(1, "d")])) == ["b", "c"]
}

test "inside a fixed part, a region of exactly one pixel isn't squeezed, but its halves are" {
  halves: Layout = :columns([(1, :region("b")), (1, :region("c"))])
  left_over: Layout = :rows([(1, halves), (1, :region("d"))])
  inner = Layout.sized_columns([fixed(99, "a"), (:weight(1), left_over)])
  expect warnings_of(
    page_of(:sized_columns([(:pixels(100), inner), weighted(1, "e")]), :by_nesting)
  ) == [`the layout from 0px leaves ["b", "c"] under a pixel in a container of 320px by 320px`]
}

test "a region that only shares a tiny fixed part has had nothing taken from it" {
  halves = Layout.sized_columns([weighted(1, "a"), weighted(1, "b")])
  inner = Layout.sized_columns([(:pixels(1), halves), fixed(100, "c")])
  expect squeezed_names(:sized_columns([fixed(100, "d"), (:weight(1), inner)])) == []
}

test "a fixed blank can squeeze a region, but a blank isn't itself warned about" {
  expect squeezed_names(:sized_rows([(:pixels(320), :empty), weighted(1, "a")])) == ["a"]
  expect squeezed_names(:sized_rows([fixed(320, "a"), (:weight(1), :empty)])) == []
}

test "a program can read the container, and each region once with the ways that it's squeezed" {
  top = Layout.sized_columns([fixed(720, "a"), weighted(1, "z")])
  bottom = Layout.sized_columns([fixed(720, "y"), weighted(1, "x")])
  page = starting_at(720, :sized_rows([(:pixels(400), top), (:weight(1), bottom)]))
  expect styles(page).warnings == [
    :squeezed(Squeezing {
      min_width: 720,
      container_width: Integer.from_int(720),
      container_height: Integer.from_int(400),
      regions: [
        SqueezedRegion { name: "z", is_too_narrow: true, is_too_short: false },
        SqueezedRegion { name: "y", is_too_narrow: false, is_too_short: true },
        SqueezedRegion { name: "x", is_too_narrow: true, is_too_short: true },
      ],
    }),
  ]
}
