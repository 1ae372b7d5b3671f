// Draws a flattened grid in the way that README.md describes.

import big { Integer }
import gridstyles { Grid, Offsets }
import ./fractions { Fraction }
import ./model { Container, Seen }

pub fn track_sizes(
  proportions: [Integer],
  offsets: Offsets,
  container: Fraction,
) -> List<Fraction> {
  all = fractions.total(proportions.map(proportion => fractions.of(proportion)))
  List.filled_by(proportions.size, i => {
    offset = fractions.fraction(offsets.numerators[i], offsets.denominator)
    container.times(fractions.of(proportions[i])).over(all).plus(offset)
  })
}

pub fn regions(grid: Grid, container: Container) -> List<Seen> {
  columns = track_sizes(grid.columns, grid.column_offsets, container.width)
  rows = track_sizes(grid.rows, grid.row_offsets, container.height)
  grid.regions.map(region => Seen {
    name: region.name,
    x: model.share_of(columns, region.columns.start, region.columns.end),
    y: model.share_of(rows, region.rows.start, region.rows.end),
  })
}

pub fn smallest_container(grid: Grid) -> Container {
  Container { width: fractions.of(grid.smallest_width), height: fractions.of(grid.smallest_height) }
}
