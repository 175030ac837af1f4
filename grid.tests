import math { pi, tau }

test "a range includes its lower edge, and the last includes its upper edge too" {
  axis = Axis.new("size", [0.0, 1.0, 5.0])
  expect axis.range_count() == 2
  expect axis.range_of(0.0) == 0 and axis.range_of(-0.0) == 0 and axis.range_of(0.999) == 0
  expect axis.range_of(1.0) == 1 and axis.range_of(5.0) == 1
  expect axis.range_of(each(-0.001, 5.001, F64.nan(), F64.infinity())) is none
}

test "infinite edges leave an axis open at its ends" {
  axis = Axis.new("tilt", [-F64.infinity(), 0.0, F64.infinity()])
  expect axis.range_of(-F64.infinity()) == 0 and axis.range_of(1e300) == 1
  expect axis.range_of(F64.nan()) is none
}

test "an axis needs a range, and edges that rise" {
  expect Axis.new("a", []) fails :too_few_edges("a")
  expect Axis.new("a", [1.0]) fails :too_few_edges("a")
  expect Axis.even("a", 0.0, 1.0, 0) fails :too_few_edges("a")
  expect Axis.new("a", [0.0, 1.0, each(1.0, 0.5, F64.nan())]) fails :edges_not_rising("a")
  expect Axis.even("a", 1.0, each(1.0, 0.0), each(3, 4)) fails :edges_not_rising("a")
  expect Axis.even("a", 1.0, each(F64.nan(), F64.infinity()), 4) fails :end_not_finite("a")
  expect Axis.even("a", 0.0, F64.infinity(), 0) fails :too_few_edges("a")
  expect Axis.new("a", [0.0, F64.infinity()]) succeeds
}

fn error_of(make: fn() -> Axis fails GridError) -> GridError? {
  _ = make() catch e { return e }
  none
}

const odd_edges: List<F64> = [
  -F64.infinity(),
  -1e308,
  -1.0,
  -0.0,
  0.0,
  1.0,
  1e308,
  F64.infinity(),
  F64.nan(),
]

test "an axis is refused for the first reason that's true of it" {
  (low, high) = (each(odd_edges), each(odd_edges))
  not_rising: GridError? = if low < high { none } else { :edges_not_rising("a") }
  expect error_of(() => Axis.new("a", [low, high])) == not_rising

  ranges = each(0, 1, 3)
  expected: GridError? = if ranges == 0 {
    :too_few_edges("a")
  } else if not low.is_finite() or not high.is_finite() {
    :end_not_finite("a")
  } else {
    not_rising
  }

  expect error_of(() => Axis.even("a", low, high, ranges)) == expected
}

test "an even axis gives each whole number its own range" {
  ranges = each(1, 49, 100)
  axis = Axis.even("size", -7.0, F64(ranges - 7), ranges)
  for i in 0..ranges { expect axis.range_of(F64(i - 7)) == i }
}

test "an even axis has the edges that a person would write" {
  expect Axis.even("share", 0.0, 1.0, 5).edges == [0.0, 0.2, 0.4, 0.6, 0.8, 1.0]
  odd = Axis.even("share", 0.1, 0.7, 3)
  expect odd.edges[0] == 0.1 and odd.edges[3] == 0.7
}

test "a trait on an even axis's edge is in the range that starts there" {
  shares = Axis.even("share", 0.1, 0.9, 8)
  expect shares.range_of(0.2) == 1 and shares.range_of(0.3) == 2 and shares.range_of(0.7) == 6
  expect Grid.new([Axis.new("share", [0.1, 0.3, 0.9])]).is_merge_of(Grid.new([shares]))
}

test "an even axis may be very wide, or far from zero" {
  expect Axis.even("cost", -1e308, 1e308, 4).edges == [-1e308, -5e307, 0.0, 5e307, 1e308]
  expect Axis.even("cost", 0.0, F64.max_value(), 4).edges[3] == 0.75 * F64.max_value()
  start = each(1.8e15, 8e15)
  times = Axis.even("time", start, start + 100.0, 100)
  for i in 0..100 { expect times.range_of(start + F64(i)) == i }
}

test "an even axis between neighboring floats has room for just one range" {
  expect Axis.even("a", 1.0, 1.0000000000000002, 1).edges == [1.0, 1.0000000000000002]
  expect Axis.even("a", 1.0, 1.0000000000000002, each(2, 3)) fails :edges_not_rising("a")
}

type Ranges = Int where 1 <= it <= 60
type Width = Int where 1 <= it <= 1_000_000

// With all of its ranges added, this still has at most 15 digits.
type Digits = Int where -999_000_000_000_000 <= it <= 999_000_000_000_000
type Exponent = Int where -300 <= it <= 293

test "an even axis that counts in a decimal unit has exactly those decimals as edges" (
  start: Digits,
  width: Width,
  ranges: Ranges,
  exponent: Exponent,
) {
  edges = List.filled_by(ranges + 1, i => F64.from_decimal(start + i * width, exponent))
  expect Axis.even("size", edges[0], edges[ranges], ranges).edges == edges
}

// Past about this, floats skip some whole numbers.
type Whole = Int where -9_000_000_000_000_000 <= it <= 9_000_000_000_000_000

test "an even axis that counts in whole numbers has exactly those as edges" (
  start: Whole,
  width: Width,
  ranges: Ranges,
) {
  edges = List.filled_by(ranges + 1, i => F64(start + i * width))
  expect Axis.even("size", edges[0], edges[ranges], ranges).edges == edges
}

test "an even axis spans any two numbers that have room between them" (
  a: F64,
  b: F64,
  ranges: Ranges,
) {
  if not a.is_finite() or not b.is_finite() {
    expect Axis.even("size", a, b, ranges) fails :end_not_finite("size")
    return
  }

  if a == b {
    expect Axis.even("size", a, b, ranges) fails :edges_not_rising("size")
    return
  }

  (low, high) = (min(a, b), max(a, b))
  expect Axis.even("size", high, low, ranges) fails :edges_not_rising("size")
  rounding = 1e-15 * max(low.abs(), high.abs()) + 1e-320
  if high - low < F64(ranges) * rounding { return }
  axis = Axis.even("size", low, high, ranges)
  expect axis.range_count() == ranges and axis.edges[0] == low and axis.edges[ranges] == high
  for i, edge in axis.edges {
    share = F64(i) / F64(ranges)
    expect (edge / 2.0 - (low / 2.0 * (1.0 - share) + high / 2.0 * share)).abs() <= rounding
  }
}

test "ends that were worked out, and not written as decimals, are divided as they are" {
  end = each(pi, tau, 1.0 / 3.0, 2.0.sqrt(), 2.0.powi(64), 2.0.powi(-30))
  expect Axis.even("size", -end, end, 64).edges == List.filled_by(65, i => F64(i - 32) * end / 32.0)
}

test "a cell has a range for each trait" {
  grid = Grid.new([Axis.even("size", 0.0, 30.0, 3), Axis.even("symmetry", 0.0, 1.0, 4)])
  expect grid.cell_count() == 12
  expect grid.cell_of([25.0, 0.3]) == [2, 1]
  expect grid.cell_of([25.0, 1.3]) is none and grid.cell_of([25.0]) is none
}

test "a grid with no axes has one cell" {
  grid = Grid.new([])
  expect grid.cell_count() == 1 and grid.cell_of([]) == Cell()
}

test "a grid may have more cells than can be counted" {
  grid = Grid.new(List.filled_by(70, i => Axis.even("trait {i}", 0.0, 1.0, 2)))
  expect grid.cell_count() is none
  expect grid.cell_of(List.filled(70, 0.9)) == List.filled(70, 1)
}

test "two axes can't share a name" {
  axis = Axis.even("size", 0.0, 1.0, 2)
  expect Grid.new([axis, axis]) fails :repeated_axis("size")
}

test "an even grid merges into one whose ranges are a whole number of times as wide" {
  (low, high) = each((0.0, 1.0), (0.1, 0.7), (-3.3, 1e9))
  finer = Grid.new([Axis.even("size", low, high, 30)])
  for ranges in 1..=60 {
    coarser = Grid.new([Axis.even("size", low, high, ranges)])
    expect coarser.is_merge_of(finer) == (30 % ranges == 0)
  }
}

test "a merge keeps each axis and its ends" {
  size = Axis.new("size", [0.0, 1.0, 2.0, 3.0])
  tilt = Axis.new("tilt", [0.0, 1.0, 2.0, 3.0])
  finer = Grid.new([size, tilt])
  expect Grid.new([size, Axis.new("tilt", [0.0, 2.0, 3.0])]).is_merge_of(finer)
  expect not Grid.new([size, Axis.new("tilt", [0.0, 2.0])]).is_merge_of(finer)
  expect not Grid.new([size, Axis.new("tilt", [1.0, 3.0])]).is_merge_of(finer)
  expect not Grid.new([tilt, size]).is_merge_of(finer)
  expect not Grid.new([size]).is_merge_of(finer)
}

test "an edge may move anywhere between its neighbors, and nothing else moves" {
  size = Axis.new("size", [0.0, 1.0, 2.0])
  grid = Grid.new([size, Axis.new("tilt", [0.0, 1.0, 2.0])])
  far = F64.infinity()
  (position, value) = each((0, -far), (0, 0.9), (1, 0.1), (1, 1.0), (1, 1.9), (2, 1.1), (2, far))
  moved = grid.with_edge("tilt", position, value)
  expect moved.axes.map(axis => axis.name) == ["size", "tilt"] and moved.axes[0] == size
  expect moved.axes[1].edges == List.filled_by(3, i => if i == position { value } else { F64(i) })
  expect moved.with_edge("tilt", position, F64(position)) == grid
}

test "an edge moves just when the new edges would make an axis" {
  far = F64.infinity()
  choices: List<List<F64>> = [[0.0, 1.0], [-far, far], [-far, 0.0, 1.0, far]]
  var edges = copy choices[each(0..3)]
  grid = Grid.new([Axis.new("size", edges)])
  position = each(0..edges.size)
  value = each(-far, -1.0, -0.0, 0.0, 5e-324, 0.5, 1.0, 2.0, far, F64.nan())
  edges[position] = value
  axis = Axis.new("size", edges) catch _ {
    expect grid.with_edge("size", position, value) fails :bad_value(_)
    return
  }

  expect grid.with_edge("size", position, value).axes == [axis]
}

test "an edge has to exist to be moved" {
  grid = Grid.new([Axis.new("size", [0.0, 1.0])])
  position = each(-1, 2, Int.min_value(), Int.max_value())
  expect grid.with_edge("size", position, F64.nan()) fails :no_such_edge(position)
  expect grid.with_edge("Size", position, F64.nan()) fails :no_such_axis("Size")
  expect Grid.new([]).with_edge("size", 0, 0.0) fails :no_such_axis("size")
}

test "an edge at zero keeps its sign when it's moved to zero" {
  grid = Grid.new([Axis.new("size", [0.0, 1.0])])
  expect grid.with_edge("size", 0, -0.0).axes[0].edges[0].bits() == 0.0.bits()
}
