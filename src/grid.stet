// Gathers all the dividing lines of a nested layout into one grid.

import big { Integer }
import ./geometry { Axis, Interval, Tile }
import ./layout { Layout, LayoutError, check }
import ./whole

// Tracks are counted from 0, and `end` is the first that isn't included.
pub data Span { start: Size, end: Size }

pub data Placement { name: Text, columns: Span, rows: Span }

pub data Grid {
  columns: List<Integer>,  // The tracks' proportions, in lowest terms.
  rows: List<Integer>,
  regions: List<Placement>,  // In the order that the layout names them.
}

// Returns the grid with the fewest tracks that gives every region exactly its share.
pub fn flatten(layout: Layout) -> Grid fails LayoutError {
  check(layout)
  canvas = geometry.canvas(layout)
  tiles = geometry.tiles(layout, canvas)
  verticals = dividing_lines(canvas.x, tiles, :x)
  horizontals = dividing_lines(canvas.y, tiles, :y)
  regions = tiles.map(tile => Placement {
    name: tile.name,
    columns: span_of(tile.rectangle.x, verticals),
    rows: span_of(tile.rectangle.y, horizontals),
  })

  Grid { columns: tracks_between(verticals), rows: tracks_between(horizontals), regions }
}

// Returns the edges of the canvas and of every tile, in order and without repeats.
fn dividing_lines(side: Interval, tiles: [Tile], axis: Axis) -> List<Integer> {
  var lines: List<Integer> = [side.start, side.end]
  for tile in tiles {
    lines.push(tile.rectangle.along(axis).start)
    lines.push(tile.rectangle.along(axis).end)
  }

  lines.sort_with((a, b) => a.compare(b) < 0)
  lines.dedup()
  lines
}

fn span_of(interval: Interval, lines: [Integer]) -> Span {
  Span { start: line_at(interval.start, lines), end: line_at(interval.end, lines) }
}

fn line_at(position: Integer, lines: [Integer]) -> Size {
  lines.partition_point(line => line.compare(position) < 0)
}

// Returns the distances between neighboring lines, in lowest terms.
fn tracks_between(lines: [Integer]) -> List<Integer> {
  distances = List.filled_by(lines.size - 1, i => lines[i + 1].sub(lines[i]))
  var factor = Integer.from_int(0)
  for distance in distances { factor = whole.gcd(factor, distance) }
  distances.map(distance => whole.exact_quotient(distance, factor))
}
