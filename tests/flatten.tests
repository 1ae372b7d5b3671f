// Checks the tracks and the regions of the grid that `flatten` returns.

import big { Integer }
import gridstyles { Grid, Layout, Span, Weight, flatten }
import ./helpers/cases { fixed, inside_fixed, weighted }
import ./helpers/drawn
import ./helpers/fractions { Fraction, whole }
import ./helpers/generated { Cut, Cuts, Fixing }
import ./helpers/model { Seen, Share }

fn described(grid: Grid) -> Text {
  regions = grid.regions.map(r => {
    "{r.name} {r.columns.start}-{r.columns.end} {r.rows.start}-{r.rows.end}"
  })

  "{grid.columns} {grid.rows} {regions.join(", ")}"
}

test "rows that are split differently share one set of columns" {
  halves: Layout = :columns([(1, :region("a")), (1, :region("b"))])
  thirds: Layout = :columns([(1, :region("c")), (2, :region("d"))])
  expect described(flatten(:rows([(10, halves), (30, thirds)])))
    == "[2, 1, 3] [1, 3] a 0-2 0-1, b 2-3 0-1, c 0-1 1-2, d 1-3 1-2"
}

test "lines that coincide are one line, however they're written" {
  top: Layout = :columns([(1, :region("a")), (2, :region("b"))])
  bottom: Layout = :columns([(50, :region("c")), (100, :region("d"))])
  expect described(flatten(:rows([(7, top), (7, bottom)])))
    == "[1, 2] [1, 1] a 0-1 0-1, b 1-2 0-1, c 0-1 1-2, d 1-2 1-2"
}

test "a line that no region touches makes no track" {
  expect described(flatten(:columns([(1, :empty), (3, :empty), (2, :region("a"))])))
    == "[2, 1] [1] a 1-2 0-1"

  expect described(flatten(each(:empty, :rows([])))) == "[1] [1] "
}

fn seen(grid: Grid) -> List<Seen> { drawn.regions(grid, model.sized(1, 1)) }

test "every region is where it was asked to be, at exactly its size" (cuts: List<Cut>) {
  layout = generated.layout_from(cuts, generated.numbered(50))
  expect seen(flatten(layout)) == model.requested(layout)
}

test "shares stay exact when the common denominator outgrows 64 bits" {
  layout = Layout.rows(List<(Weight, Layout)>.filled_by(30, i => {
    (1, :columns([(313, :region("left{i}")), (600 + i, :region("right{i}"))]))
  }))

  grid = flatten(layout)
  expect grid.columns.any(track => track.to_int() is none)
  expect seen(grid) == model.requested(layout)
}

test "the deepest layout that's allowed is flattened" {
  var layout = Layout.region("core")
  for i in 1..1_000 {
    parts: List<(Weight, Layout)> = [(1, :region("r{i}")), (2, layout)]
    layout = if i % 2 == 0 { :rows(parts) } else { :columns(parts) }
  }

  expect flatten(layout).regions.size == 1_000
}

test "no cell belongs to two regions, and each region has a cell" (cuts: List<Cut>) {
  var taken = Set<(Int, Int)>()
  for region in flatten(generated.layout_from(cuts, generated.numbered(50))).regions {
    expect region.rows.start < region.rows.end and region.columns.start < region.columns.end
    for row in region.rows.start..region.rows.end {
      for column in region.columns.start..region.columns.end {
        expect not taken.has((row, column))
        taken.add((row, column))
      }
    }
  }
}

fn is_minimal(tracks: [Integer], spans: [Span]) -> Bool {
  var common = big.Nat.zero()
  for track in tracks { common = common.gcd(track.magnitude) }
  for line in 1..tracks.size {
    if not spans.any(span => span.start == line or span.end == line) { return false }
  }

  common.to_u64() == 1 and tracks.all(track => track.sign() > 0)
}

test "every line is some region's edge, and proportions are in lowest terms" (cuts: List<Cut>) {
  grid = flatten(generated.layout_from(cuts, generated.numbered(50)))
  expect is_minimal(grid.columns, grid.regions.map(region => region.columns))
  expect is_minimal(grid.rows, grid.regions.map(region => region.rows))
}

fn columns_at(width: Int, layout: Layout) -> List<Fraction> {
  grid = flatten(layout)
  drawn.track_sizes(grid.columns, grid.column_offsets, whole(width))
}

fn rows_at(height: Int, layout: Layout) -> List<Fraction> {
  grid = flatten(layout)
  drawn.track_sizes(grid.rows, grid.row_offsets, whole(height))
}

fn pixels(sizes: [Int]) -> List<Fraction> { sizes.map(size => whole(size)) }

test "fixed parts take their pixels first, and weighted parts share what's left" {
  expect drawn.regions(flatten(cases.dashboard()), model.sized(1040, 664))[2] == Seen {
    name: "main",
    x: Share { offset: whole(240), size: whole(600) },
    y: Share { offset: whole(64), size: whole(600) },
  }

  expect flatten(cases.dashboard(30, 10)) == flatten(cases.dashboard())
}

expect columns_at(1240, cases.toolbar()) == pixels([120, 120, 500, 452, 48])
expect columns_at(1200, cases.growing_logo()) == pixels([240, 60, 900])
expect columns_at(600, cases.fixed_inside_weighted()) == pixels([200, 101, 299])
expect columns_at(600, cases.thirds_of(100))[..3] == List.filled(3, whole(100).over(whole(3)))
expect rows_at(800, cases.only_fixed()) == pixels([64, 300, 436])
expect rows_at(800, cases.two_stacks()) == pixels([100, 300, 400])
expect rows_at(800, inside_fixed([fixed(40, "a"), fixed(24, "b")])) == pixels([40, 24, 736])

test "a fixed part inside a weighted one is an offset, which the track after it gives back" {
  grid = flatten(cases.fixed_inside_weighted())
  expect "{grid.columns}" == "[1, 0, 2]"
  expect "{grid.column_offsets.numerators}" == "[0, 101, -101]"
  expect grid.column_offsets.denominator.to_int() == 1
}

test "edges that agree at every size share a line, however they're written" {
  top = Layout.sized_columns([fixed(50, "a"), weighted(1, "b")])
  halves: Layout = :columns([(1, :region("c")), (1, :region("d"))])
  bottom = Layout.sized_columns([(:pixels(100), halves), weighted(1, "e")])
  expect columns_at(400, :rows([(1, top), (1, bottom)])) == pixels([50, 50, 300])
}

test "a layout is refused if it's crowded, and otherwise is exact at any size" (
  cuts: Cuts,
  fixings: List<Fixing>,
  width: u32,
  height: u32,
) {
  layout = generated.fixed_layout_from(cuts, fixings, generated.numbered(50))
  if model.is_crowded(layout) {
    expect flatten(layout) fails :no_room
    return
  }

  container = model.sized(width, height)
  expect drawn.regions(flatten(layout), container) == model.requested_in(container, layout)
}
