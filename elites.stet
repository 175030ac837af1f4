// Searches for a whole map of good and varied solutions, keeping the best one found in each cell of
// a grid of traits. The method is known as MAP-Elites.

pub module

must only panic explicitly

import ./grid

pub type Axis = grid.Axis
pub type Cell = grid.Cell
pub type Grid = grid.Grid
pub type GridError = grid.GridError
