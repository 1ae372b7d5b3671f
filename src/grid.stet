// Gathers all the dividing lines of a nested layout into one grid.

part proofs/grid

import big { Integer }
import ./fit { Demands }
import ./geometry { Interval, Tile }
import ./layout { Axis, Layout, LayoutError, check }
import ./length { Length }
import ./requests {
  ContainerSize, Portion, fits, have_distinct_names, is_crowded, is_too_deep, requested, tree_of,
}
import ./whole

// Tracks are counted from 0, and `end` is the first that isn't included.
pub data Span { start: Size, end: Size }

pub data Placement { name: Text, columns: Span, rows: Span }

// The pixels that each track has on top of its share of the container, as fractions with the least
// common denominator. They add up to 0, so they're all 0 if no part is fixed.
pub data Offsets { numerators: List<Integer>, denominator: Integer }

// A track measures its proportion's share of the container, plus its offset.
pub data Grid {
  columns: List<Integer>,  // The tracks' proportions, in lowest terms. One of 0 doesn't grow.
  rows: List<Integer>,
  column_offsets: Offsets,
  row_offsets: Offsets,
  smallest_width: Integer,  // In whole pixels. Below these, a track or a box would be too small.
  smallest_height: Integer,
  regions: List<Placement>,  // In the order that the layout names them.
}

// One axis of a grid: its columns or its rows.
pub data Tracks { proportions: List<Integer>, offsets: Offsets }

// Callers can see a Grid and a Placement, so these methods are internal.
internal fn Grid.along(self, axis: Axis) -> Tracks {
  claim identical(result, @tracks_on(axis))

  match axis {
    :x => Tracks { proportions: @columns, offsets: @column_offsets }
    :y => Tracks { proportions: @rows, offsets: @row_offsets }
  }
}

internal fn Grid.smallest_along(self, axis: Axis) -> read Integer {
  match axis {
    :x => @smallest_width
    :y => @smallest_height
  }
}

internal fn Placement.along(self, axis: Axis) -> Span {
  match axis {
    :x => @columns
    :y => @rows
  }
}

// The specs pick an axis's fields for themselves, to share no helper with the code.
internal spec fn Grid.tracks_on(self, axis: Axis) -> Tracks {
  if axis is :x {
    Tracks { proportions: @columns, offsets: @column_offsets }
  } else {
    Tracks { proportions: @rows, offsets: @row_offsets }
  }
}

spec fn Span.overlaps(self, other: Span) -> Bool { @start < other.end and other.start < @end }

// Each region covers at least one cell of the grid, and no cell is covered twice.
pub spec fn Grid.has_separate_regions(self) -> Bool {
  (every region in @regions {
    region.columns.start < region.columns.end <= @columns.size
      and region.rows.start < region.rows.end <= @rows.size
  })
    and every j in 0..@regions.size {
      every i in 0..j {
        not (@regions[i].columns.overlaps(@regions[j].columns)
          and @regions[i].rows.overlaps(@regions[j].rows))
      }
    }
}

pub spec fn total(numbers: [Integer]) -> Int { numbers.sum(number => number.value()) }

// The tracks add up to the container, and each has some size if that's very large.
pub spec fn Tracks.fill_container(self) -> Bool {
  total(@proportions) > 0
    and @offsets.numerators.size == @proportions.size
    and @offsets.denominator.value() > 0
    and total(@offsets.numerators) == 0
    and every i in 0..@proportions.size {
      (@proportions[i].value(), @offsets.numerators[i].value()) > (0, 0)
    }
}

// It's that portion in a container of any size, since the proportions give just the share of the
// container that was asked for, and the offsets give just the pixels.
internal spec fn Span.is_portion(self, portion: Portion, tracks: Tracks) -> Bool {
  shares = tracks.proportions
  pixels = tracks.offsets.numerators
  @start <= @end <= shares.size == pixels.size
    and portion.is_met_by(total(shares[..@start]), total(shares[..@end]), total(shares), 0)
    and portion.is_met_by(
      total(pixels[..@start]),
      total(pixels[..@end]),
      0,
      tracks.offsets.denominator.value(),
    )
}

// The grid has just the layout's regions, and each one's edges are exactly where it asked for them.
pub spec fn Grid.is_exactly(self, layout: Layout) -> Bool {
  asked = requested(layout)
  @tracks_on(:x).fill_container()
    and @tracks_on(:y).fill_container()
    and @regions.size == asked.size
    and every i in 0..asked.size {
      @regions[i].name == asked[i].name
        and @regions[i].columns.is_portion(asked[i].x, @tracks_on(:x))
        and @regions[i].rows.is_portion(asked[i].y, @tracks_on(:y))
    }
}

// In a container of this size, no track is negative, so no line has passed another.
spec fn Tracks.keep_their_order(self, size: ContainerSize) -> Bool {
  @offsets.numerators.size == @proportions.size and every i in 0..@proportions.size {
    @proportions[i].value() * size.pixels * @offsets.denominator.value()
        + @offsets.numerators[i].value() * total(@proportions)
      >= 0
  }
}

// The fixed parts all fit, and the lines keep their order, at just the sizes from the smallest up.
pub spec fn Grid.has_smallest_size(self, layout: Layout) -> Bool {
  @smallest_width.value() >= 0 and @smallest_height.value() >= 0 and every size: ContainerSize {
    (fits(tree_of(layout), :x, size.pixels, 1) and @tracks_on(:x).keep_their_order(size))
        == (size.pixels >= @smallest_width.value())
      and (fits(tree_of(layout), :y, size.pixels, 1) and @tracks_on(:y).keep_their_order(size))
        == (size.pixels >= @smallest_height.value())
  }
}

// Each line between two tracks is the edge of some region.
pub spec fn Grid.has_no_spare_tracks(self) -> Bool {
  (every line in 1..@columns.size {
    any region in @regions { region.columns.has_edge(line) }
  })
    and every line in 1..@rows.size {
      any region in @regions { region.rows.has_edge(line) }
    }
}

spec fn Span.has_edge(self, line: Int) -> Bool { @start == line or @end == line }

pub spec fn Grid.is_in_lowest_terms(self) -> Bool {
  @tracks_on(:x).are_in_lowest_terms() and @tracks_on(:y).are_in_lowest_terms()
}

spec fn Tracks.are_in_lowest_terms(self) -> Bool {
  whole.are_in_lowest_terms(@proportions)
    and whole.are_in_lowest_terms(@offsets.numerators + [@offsets.denominator])
}

pub spec fn Grid.has_distinct_names(self) -> Bool {
  every j in 0..@regions.size {
    every i in 0..j { @regions[i].name != @regions[j].name }
  }
}

// All that `flatten` promises.
pub spec fn Grid.is_flattened(self, layout: Layout) -> Bool {
  @has_distinct_names()
    and @has_separate_regions()
    and @is_exactly(layout)
    and @has_smallest_size(layout)
    and @has_no_spare_tracks()
    and @is_in_lowest_terms()
}

// A layout's grid, and what its fixed parts demand.
pub data Flattening { grid: Grid, demands: Demands }

// Its grid is the one with the fewest tracks that gives every region exactly its share.
pub fn flatten(layout: Layout) -> Flattening fails LayoutError {
  claim if succeeds {
    result.grid.is_flattened(layout) and result.demands.are_of(tree_of(layout))
  }

  claim if have_distinct_names(requested(layout)) and not is_crowded(layout) {
    succeeds or fails :too_deep
  }

  claim if is_too_deep(layout) { fails } else { never fails :too_deep }
  claim if is_crowded(layout) { fails } else { never fails :no_room }

  tree = check(layout)
  demands = Demands { x: fit.demand(tree, :x), y: fit.demand(tree, :y) }
  (canvas, scale) = geometry.canvas(tree)
  tiles = geometry.tiles(tree, canvas, scale)
  x = flatten_along(:x, tiles, canvas.x, scale.x, demands.x.fitting_size)
  y = flatten_along(:y, tiles, canvas.y, scale.y, demands.y.fitting_size)
  regions = List.filled_by(tiles.size, i => Placement {
    name: tiles[i].name,
    columns: x.spans[i],
    rows: y.spans[i],
  })

  grid = Grid {
    columns: take x.tracks.proportions,
    rows: take y.tracks.proportions,
    column_offsets: take x.tracks.offsets,
    row_offsets: take y.tracks.offsets,
    smallest_width: take x.smallest_size,
    smallest_height: take y.smallest_size,
    regions,
  }

  Flattening { grid, demands }
}

// All of a grid that's along one axis. There's a span for each tile.
data FlatAxis { tracks: Tracks, spans: List<Span>, smallest_size: Integer }

// The tiles lie along `side`, where a pixel is `pixel` long.
fn flatten_along(
  axis: Axis,
  tiles: [Tile],
  side: Interval,
  pixel: Integer,
  fitting_size: Integer,
) -> FlatAxis {
  proved require side.is_whole_side(pixel)
  proved require every tile in tiles { tile.rectangle.along(axis).is_within(side) }
  claim result.tracks.fill_container() and result.tracks.are_in_lowest_terms()
  claim result.spans.size == tiles.size
  claim every span in result.spans { span.start < span.end <= result.tracks.proportions.size }
  claim every line in 1..result.tracks.proportions.size {
    any span in result.spans { span.has_edge(line) }
  }

  claim every i in 0..tiles.size {
    every j in 0..tiles.size {
      if tiles[i].rectangle.along(axis).is_apart_from(tiles[j].rectangle.along(axis)) {
        not result.spans[i].overlaps(result.spans[j])
      }
    }
  }

  claim every i in 0..tiles.size {
    every portion: Portion {
      if tiles[i].rectangle.along(axis).is_portion(portion, side, pixel.value()) {
        result.spans[i].is_portion(portion, result.tracks)
      }
    }
  }

  claim result.smallest_size.value() >= 0 and every size: ContainerSize {
    (size.pixels >= fitting_size.value() and result.tracks.keep_their_order(size))
      == (size.pixels >= result.smallest_size.value())
  }

  lines = dividing_lines(side, tiles, axis)
  spans = tiles.map(tile => span_of(tile.rectangle.along(axis), lines))
  tracks = tracks_between(lines, pixel)
  prove every i in 0..tiles.size {
    every portion: Portion {
      if tiles[i].rectangle.along(axis).is_portion(portion, side, pixel.value()) {
        spans[i].is_portion(portion, tracks)
      }
    }
  } by {
    span_keeps_portion(
      spans[i],
      tracks,
      tiles[i].rectangle.along(axis),
      lines,
      side,
      pixel,
      portion,
    )
  }

  smallest_size = whole.larger_of(fitting_size, least_size_in_order(lines))
  FlatAxis { tracks, spans, smallest_size }
}

// Returns the edges of the canvas and of every tile, in order and without repeats.
fn dividing_lines(side: Interval, tiles: [Tile], axis: Axis) -> List<Length> {
  proved require side.start.value() < side.end.value(),
    every tile in tiles { tile.rectangle.along(axis).is_within(side) }
  claim are_rising(result) and run_across(result, side)
  claim every tile in tiles { has_edges(result, tile.rectangle.along(axis)) }
  claim every line in result {
    is_edge(line, side) or any tile in tiles { is_edge(line, tile.rectangle.along(axis)) }
  }

  var lines: List<Length> = [side.start, side.end]
  for at, tile in tiles {
    invariant every line in lines { side.start.value() <= line.value() <= side.end.value() }
    invariant every done in tiles[..at] { has_edges(lines, done.rectangle.along(axis)) }

    // A tile often has the edges of the one before it, and repeats would only slow the sort.
    interval = tile.rectangle.along(axis)
    if at > 0 and interval == tiles[at - 1].rectangle.along(axis) { continue }

    lines.push(interval.start)
    lines.push(interval.end)
  }

  sorted_without_repeats(lines)
}

fn sorted_without_repeats(take positions: List<Length>) -> List<Length> {
  claim are_rising(result)
  claim every position in old positions { has_line(result, position) }
  claim every line in result { has_line(old positions, line) }

  positions.sort_with((a, b) => a.compare(b) < 0)
  prove every j in 0..positions.size {
    every i in 0..j { positions[i].value() <= positions[j].value() }
  }

  spec sorted = positions
  var lines = List<Length>()
  for at, position in take positions {
    invariant every line in lines { at > 0 and line.value() <= sorted[at - 1].value() }
    invariant every i in 0..at { has_line(lines, sorted[i]) }

    if lines.last() is some(last) and last.compare(position) == 0 { continue }
    lines.push(position)
  }

  lines
}

fn span_of(interval: Interval, lines: [Length]) -> Span {
  claim if are_rising(lines) and has_edges(lines, interval) { result.matches(interval, lines) }

  Span { start: line_at(interval.start, lines), end: line_at(interval.end, lines) }
}

fn line_at(position: Length, lines: [Length]) -> Size {
  claim if are_rising(lines) and has_line(lines, position) {
    result < lines.size and lines[result].value() == position.value()
  }

  lines.partition_point(line => line.compare(position) < 0)
}

// Returns the distances between neighboring lines, as proportions and offsets in lowest terms.
fn tracks_between(lines: [Length], pixel: Integer) -> Tracks {
  proved require lines.size >= 2, are_rising(lines), pixel.value() > 0
  proved require lines[0].value() == (0, 0), lines[lines.size - 1].value() == (pixel.value(), 0)
  claim result.fill_container() and result.are_to_scale(lines, pixel.value())
  claim result.are_in_lowest_terms()
  claim every size: ContainerSize {
    result.keep_their_order(size) == are_in_order_at(size, lines)
  }

  count = lines.size - 1
  shares = List.filled_by(count, i => lines[i + 1].share.sub(lines[i].share))
  pixels = List.filled_by(count, i => lines[i + 1].pixels.sub(lines[i].pixels)) + [pixel]
  proportions = whole.in_lowest_terms(shares)
  var numerators = whole.in_lowest_terms(pixels)
  spec lowered = numerators
  denominator = numerators.remove(count)
  tracks = Tracks { proportions, offsets: Offsets { numerators, denominator } }
  prove every share_factor: whole.Factor {
    every pixel_factor: whole.Factor {
      if whole.are_multiples(shares, share_factor.value, tracks.proportions)
          and whole.are_multiples(pixels, pixel_factor.value, lowered) {
        tracks.fill_container() and tracks.are_to_scale(lines, pixel.value())
      }
    }
  } by {
    scaled_distances(tracks, share_factor.value, pixel_factor.value, lines, pixel.value())
  }

  prove every size: ContainerSize {
    tracks.keep_their_order(size) == are_in_order_at(size, lines)
  } by {
    tracks_keep_order(size, tracks, lines, pixel.value())
  }

  tracks
}

// Returns the least whole size of container from which no line has passed another.
fn least_size_in_order(lines: [Length]) -> Integer {
  proved require are_rising(lines)
  claim result.value() >= 0
  claim every size: ContainerSize {
    are_in_order_at(size, lines) == (size.pixels >= result.value())
  }

  var smallest = whole.zero()
  for i in 1..lines.size {
    invariant every size: ContainerSize {
      (every j in 1..min(i, lines.size) { lines[j - 1].at(size) <= lines[j].at(size) })
        == (size.pixels >= smallest.value())
    }

    smallest = whole.larger_of(smallest, lines[i].minus(lines[i - 1]).least_nonnegative_size())
  }

  smallest
}
