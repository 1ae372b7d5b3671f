// Gathers all the dividing lines of a nested layout into one grid.

import big { Integer }
import ./geometry { Axis, Interval, Tile }
import ./layout { Layout, LayoutError, check }
import ./whole

// Tracks are counted from 0, and `end` is the first that isn't included.
pub data Span { start: Size, end: Size }

pub data Placement { name: Text, columns: Span, rows: Span }

pub data Grid {
  columns: List<Integer>,  // The tracks' proportions, in lowest terms.
  rows: List<Integer>,
  regions: List<Placement>,  // In the order that the layout names them.
}

spec fn Span.overlaps(self, other: Span) -> Bool { @start < other.end and other.start < @end }

// Each region covers at least one cell of the grid, and no cell is covered twice.
pub spec fn Grid.has_separate_regions(self) -> Bool {
  (every region in @regions {
    region.columns.start < region.columns.end <= @columns.size
      and region.rows.start < region.rows.end <= @rows.size
  })
    and every j in 0..@regions.size {
      every i in 0..j {
        not (@regions[i].columns.overlaps(@regions[j].columns)
          and @regions[i].rows.overlaps(@regions[j].rows))
      }
    }
}

spec fn are_rising(lines: [Integer]) -> Bool {
  every j in 0..lines.size {
    every i in 0..j { lines[i].value() < lines[j].value() }
  }
}

spec fn has_line(lines: [Integer], position: Integer) -> Bool {
  any line in lines { line.value() == position.value() }
}

spec fn has_edges(lines: [Integer], interval: Interval) -> Bool {
  has_line(lines, interval.start) and has_line(lines, interval.end)
}

// The span runs from the line at the interval's start to the line at its end.
spec fn Span.matches(self, interval: Interval, lines: [Integer]) -> Bool {
  @start < lines.size
    and lines[@start].value() == interval.start.value()
    and @end < lines.size
    and lines[@end].value() == interval.end.value()
}

// Returns the grid with the fewest tracks that gives every region exactly its share.
pub fn flatten(layout: Layout) -> Grid fails LayoutError {
  claim if succeeds { result.has_separate_regions() }

  check(layout)
  canvas = geometry.canvas(layout)
  tiles = geometry.tiles(layout, canvas)
  verticals = dividing_lines(canvas.x, tiles, :x)
  horizontals = dividing_lines(canvas.y, tiles, :y)
  regions = tiles.map(tile => Placement {
    name: tile.name,
    columns: span_of(tile.rectangle.x, verticals),
    rows: span_of(tile.rectangle.y, horizontals),
  })

  Grid { columns: tracks_between(verticals), rows: tracks_between(horizontals), regions }
}

// Returns the edges of the canvas and of every tile, in order and without repeats.
fn dividing_lines(side: Interval, tiles: [Tile], axis: Axis) -> List<Integer> {
  claim are_rising(result) and has_edges(result, side)
  claim every tile in tiles { has_edges(result, tile.rectangle.along(axis)) }

  var lines: List<Integer> = [side.start, side.end]
  for at, tile in tiles {
    invariant has_edges(lines, side)
    invariant every done in tiles[..at] { has_edges(lines, done.rectangle.along(axis)) }

    lines.push(tile.rectangle.along(axis).start)
    lines.push(tile.rectangle.along(axis).end)
  }

  sorted_without_repeats(lines)
}

fn sorted_without_repeats(take positions: List<Integer>) -> List<Integer> {
  claim are_rising(result)
  claim every position in old positions { has_line(result, position) }

  positions.sort_with((a, b) => a.compare(b) < 0)
  prove every j in 0..positions.size {
    every i in 0..j { positions[i].value() <= positions[j].value() }
  }

  var lines = List<Integer>()
  for at, position in positions {
    invariant are_rising(lines)
    invariant every line in lines { at > 0 and line.value() <= positions[at - 1].value() }
    invariant every i in 0..at { has_line(lines, positions[i]) }

    if lines.last() is some(last) and last.compare(position) == 0 { continue }
    lines.push(position)
  }

  lines
}

fn span_of(interval: Interval, lines: [Integer]) -> Span {
  claim if are_rising(lines) and has_edges(lines, interval) { result.matches(interval, lines) }

  Span { start: line_at(interval.start, lines), end: line_at(interval.end, lines) }
}

fn line_at(position: Integer, lines: [Integer]) -> Size {
  claim if are_rising(lines) and has_line(lines, position) {
    result < lines.size and lines[result].value() == position.value()
  }

  lines.partition_point(line => line.compare(position) < 0)
}

// Returns the distances between neighboring lines, in lowest terms.
fn tracks_between(lines: [Integer]) -> List<Integer> {
  claim result.size == lines.size - 1

  distances = List.filled_by(lines.size - 1, i => lines[i + 1].sub(lines[i]))
  var factor = Integer.from_int(0)
  for distance in distances { factor = whole.gcd(factor, distance) }
  distances.map(distance => whole.exact_quotient(distance, factor))
}
