// The ranges of each trait, and the cell that a candidate's traits select.

must only panic explicitly

import ./move_error { MoveError }
import ./spacing

// The position of one range on each axis, in the grid's order.
pub type Cell = List<Int>

pub type GridError =
  | too_few_edges(Text)
  | edges_not_rising(Text)
  | repeated_axis(Text)
  | end_not_finite(Text)

pub GridError is Shown {
  fn text(self) -> Text {
    match self {
      :too_few_edges(name) => "the axis {name} needs at least one range, and so two edges"
      :edges_not_rising(name) => "each edge of the axis {name} has to be above the one before"
      :repeated_axis(name) => "two axes are called {name}"
      :end_not_finite(name) =>
        "both ends of the axis {name} have to be finite, for its ranges to be even"
    }
  }
}

// One trait, cut into ranges. A range includes its lower edge, and only the last one includes its
// upper edge too.
pub type Axis { pub readonly name: Text, pub readonly edges: List<F64> }
  claim @edges.size >= 2 and is_rising(@edges)

// Makes an axis with a range between each edge and the next. The first and last may be infinite.
pub fn Axis.new(name: Str, edges: [F64]) -> Axis fails GridError {
  claim succeeds == (edges.size >= 2 and is_rising(edges))
  claim if succeeds { result.name == name and identical(result.edges, edges) }

  if edges.size < 2 { fail :too_few_edges(name) }
  for i in 1..edges.size {
    // This is written with `not` so that it refuses a NaN too.
    if not edges[i - 1] < edges[i] { fail :edges_not_rising(name) }
  }

  Axis { name, edges }
}

// Makes an axis whose ranges are equally wide. Both ends have to be finite.
pub fn Axis.even(name: Str, low: F64, high: F64, ranges: Size) -> Axis fails GridError {
  if ranges == 0 { fail :too_few_edges(name) }
  Axis.new(name, spacing.evenly(low, high, ranges) else fail :end_not_finite(name))
}

pub fn Axis.range_count(self) -> Int { @edges.size - 1 }

// Returns the position of the range that a value is in, or none if it's off the axis.
pub fn Axis.range_of(self, value: F64) -> Int? {
  claim (result is not none) == @covers(value)
  claim if result is some(range) { @holds(range, value) }
  claim every range in 0..@edges.size - 1 {
    if @holds(range, value) { result == range }
  }

  if not @edges[0] <= value <= @edges[@edges.size - 1] { return none }
  @edges[1..@edges.size - 1].partition_point(edge => edge <= value)
}

fn Axis.move_edge(edit self, position: Int, value: F64) fails MoveError {
  claim succeeds == (old self).can_move(position, value)
  claim if succeeds { @is_move_of(old self, position, value) }

  edge = @edges.get(position) else fail :no_such_edge(position)
  if value == edge { return }  // An edge at 0 doesn't become -0.

  // Each edge has a neighbor, and these are written with `not`, so they refuse a NaN too.
  if @edges.get(position - 1) is some(below) and not below < value { fail :bad_value(value) }
  if @edges.get(position + 1) is some(above) and not value < above { fail :bad_value(value) }
  @edges[position] = value
}

// Whether this is the same trait over the same span, with no edge that the finer axis lacks.
fn Axis.is_merge_of(self, finer: Axis) -> Bool {
  @name == finer.name
    and @edges[0] == finer.edges[0]
    and @edges[@edges.size - 1] == finer.edges[finer.edges.size - 1]
    and @edges.all(edge => finer.has_edge(edge))
}

// This is a binary search, since an axis may have very many edges.
fn Axis.has_edge(self, value: F64) -> Bool {
  claim result == any edge in @edges { edge == value }

  @range_of(value) is some(range) and (@edges[range] == value or @edges[range + 1] == value)
}

// It has a cell for each combination of its axes' ranges.
pub type Grid { pub readonly axes: List<Axis> }
  claim has_different_names(@axes)

pub fn Grid.new(take axes: List<Axis>) -> Grid fails GridError {
  claim succeeds == has_different_names(old axes)
  claim if succeeds { identical(result.axes, old axes) }

  var names = Set<Text>()
  for axis in axes {
    if not names.add(axis.name) { fail :repeated_axis(axis.name) }
  }

  Grid { axes }
}

// Returns the cell that the traits select. It's none if one of them is off its axis, or there isn't
// one for each axis.
pub fn Grid.cell_of(self, traits: [F64]) -> Cell? {
  claim (result is not none) == @covers(traits)
  claim if result is some(cell) { @holds(cell, traits) }
  claim every cell: Cell {
    if @holds(cell, traits) { result == cell }
  }

  if traits.size != @axes.size { return none }
  var cell = Cell()
  for i, axis in @axes { cell.push(try axis.range_of(traits[i])) }
  cell
}

// Returns none if there are more cells than an Int can count.
pub fn Grid.cell_count(self) -> Int? {
  var count = 1
  for axis in @axes { count = try count.checked_mul(axis.range_count()) }
  count
}

// Counts the cells in a float, which has room for more than an Int does. It isn't made from
// `cell_count`, since past 2^53 cells that would round differently, and so change `coverage`.
internal fn Grid.rounded_cell_count(self) -> F64 {
  claim result >= 1.0

  var count = 1.0
  for axis in @axes {
    invariant count >= 1.0

    count *= F64(axis.range_count())
  }

  count
}

// Returns a copy of this grid with one edge moved.
internal fn Grid.with_edge(self, name: Str, position: Int, value: F64) -> Grid fails MoveError {
  claim succeeds == @can_move(name, position, value)
  claim if succeeds { result.is_move_of(self, name, position, value) }

  at = @axes.find_where(axis => axis.name == name) else fail :no_such_axis(name)
  var axes = @axes
  axes[at].move_edge(position, value)
  Grid { axes }
}

// Whether each of this grid's cells is made of whole cells of the finer one, with none left over.
pub fn Grid.is_merge_of(self, finer: Grid) -> Bool {
  claim result == @only_drops_edges_of(finer)

  @axes.size == finer.axes.size and every i, axis in @axes { axis.is_merge_of(finer.axes[i]) }
}

// Traits that shared a cell before a merge still have a cell after it, and still share it.
pub proof fn merging_splits_no_cell(
  coarser: Grid,
  finer: Grid,
  cell: Cell,
  a: List<F64>,
  b: List<F64>,
) {
  require coarser.is_merge_of(finer), finer.holds(cell, a), finer.holds(cell, b)

  claim coarser.covers(a)
  claim every merged: Cell {
    if coarser.holds(merged, a) { coarser.holds(merged, b) }
  }
}

// The claims are written in these terms.

spec fn is_rising(edges: [F64]) -> Bool {
  every j in 0..edges.size {
    every i in 0..j { edges[i] < edges[j] }
  }
}

spec fn has_different_names(axes: [Axis]) -> Bool {
  every j in 0..axes.size {
    every i in 0..j { axes[i].name != axes[j].name }
  }
}

// Whether the axes are the finer grid's, with the same ends and some of the same edges.
spec fn Grid.only_drops_edges_of(self, finer: Grid) -> Bool {
  @axes.size == finer.axes.size and every i, axis in @axes {
    was = finer.axes[i]
    axis.name == was.name
      and axis.edges.first() == was.edges.first()
      and axis.edges.last() == was.edges.last()
      and every edge in axis.edges {
        any kept in was.edges { kept == edge }
      }
  }
}

// Whether there's such an edge, and the edges would still rise if it had this value.
spec fn Axis.can_move(self, position: Int, value: F64) -> Bool {
  0 <= position < @edges.size
    and (every edge in @edges[..position] { edge < value })
    and every edge in @edges[position + 1..] { value < edge }
}

pub spec fn Grid.can_move(self, name: Str, position: Int, value: F64) -> Bool {
  any axis in @axes { axis.name == name and axis.can_move(position, value) }
}

spec fn Axis.is_move_of(self, was: Axis, position: Int, value: F64) -> Bool {
  @name == was.name and @edges.size == was.edges.size and every i, edge in @edges {
    if i == position { edge == value } else { identical(edge, was.edges[i]) }
  }
}

// Whether the named edge has this value, and all else is as it was.
pub spec fn Grid.is_move_of(self, was: Grid, name: Str, position: Int, value: F64) -> Bool {
  @axes.size == was.axes.size and every i, axis in @axes {
    if was.axes[i].name == name {
      axis.is_move_of(was.axes[i], position, value)
    } else {
      identical(axis, was.axes[i])
    }
  }
}

pub spec fn Axis.covers(self, value: F64) -> Bool { @edges[0] <= value <= @edges[@edges.size - 1] }

pub spec fn Axis.holds(self, range: Int, value: F64) -> Bool {
  last = @edges.size - 2
  0 <= range <= last
    and @edges[range] <= value
    and if range == last { value <= @edges[range + 1] } else { value < @edges[range + 1] }
}

pub spec fn Grid.covers(self, traits: [F64]) -> Bool {
  traits.size == @axes.size and every i, axis in @axes { axis.covers(traits[i]) }
}

// Whether each trait is within the range that the cell has for it.
pub spec fn Grid.holds(self, cell: [Int], traits: [F64]) -> Bool {
  cell.size == @axes.size
    and traits.size == @axes.size
    and every i, axis in @axes { axis.holds(cell[i], traits[i]) }
}
