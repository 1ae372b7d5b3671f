// Flattens nested rows, columns and named regions into a CSS grid.

pub module

import ./src/grid
import ./src/layout as layouts

pub type Layout = layouts.Layout
pub type Weight = layouts.Weight
pub type LayoutError = layouts.LayoutError

pub type Grid = grid.Grid
pub type Placement = grid.Placement
pub type Span = grid.Span

// Returns the grid with the fewest tracks that gives every region exactly its share.
pub fn flatten(layout: Layout) -> Grid fails LayoutError { grid.flatten(layout) }
