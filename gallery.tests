import ./grid { Axis }

// It has four cells, each one unit wide.
fn by_size() -> Gallery<Text> { Gallery.new(Grid.new([Axis.even("size", 0.0, 4.0, 4)])) }

fn Gallery.enter(edit self, take candidate: T, score: F64, size: F64) -> Outcome {
  @offer(candidate, Rating { score, traits: [size] }, Origin {})
}

test "a champion gives way only to a strictly better candidate" {
  var gallery = by_size()
  expect gallery.enter("first", 5.0, 1.2) == :discovered
  expect gallery.enter("worse", 4.0, 1.5) == :no_better
  expect gallery.enter("tied", 5.0, 1.5) == :no_better
  expect gallery.champion_for([1.0])?.candidate == "first"
  expect gallery.enter("better", 5.5, 1.9) == :improved
  expect gallery.champion_for([1.0])?.candidate == "better"
}

test "even the worst score fills an empty cell" {
  var gallery = by_size()
  expect gallery.best() is none and gallery.coverage() == 0.0
  expect gallery.enter("awful", -F64.infinity(), 0.0) == :discovered
  expect gallery.enter("fine", 1.0, 4.0) == :discovered
  expect gallery.enter("poor", -1.0, 2.0) == :discovered
  expect gallery.best()?.candidate == "fine" and gallery.coverage() == 0.75
  expect gallery.champion_for([1.0]) is none
}

test "coverage counts the cells of every axis, even if there are more than an Int can count" {
  axes = each(0, 1, 3, 70)
  grid = Grid.new(List.filled_by(axes, i => Axis.even("trait {i}", 0.0, 1.0, 2)))
  var gallery = Gallery<Text>.new(grid)
  _ = gallery.offer("only", Rating { score: 1.0, traits: List.filled(axes, 0.9) }, Origin {})
  expect gallery.coverage() == 0.5.powi(axes)
}

test "coverage on a grid of over 2^53 cells rounds the count at each axis" {
  grid = Grid.new(List.filled_by(36, i => Axis.even("trait {i}", 0.0, 1.0, 3)))
  var gallery = Gallery<Text>.new(grid)
  _ = gallery.offer("only", Rating { score: 1.0, traits: List.filled(36, 0.9) }, Origin {})
  expect grid.cell_count() == 150_094_635_296_999_121
  expect gallery.coverage() == 6.662463305375668e-18
}

test "a candidate that's off the grid isn't kept" {
  var gallery = by_size()
  expect gallery.enter("huge", 9.0, each(4.5, -0.5, F64.infinity())) == :off_grid
  expect gallery.champions.is_empty()
}

test "a faulty rating is refused" {
  var gallery = by_size()
  expect gallery.enter("a", F64.nan(), 1.0) fails :nan_score
  expect gallery.enter("a", 1.0, F64.nan()) fails :nan_trait("size")
  two_traits = Rating { score: 1.0, traits: [1.0, 2.0] }
  expect gallery.offer("a", two_traits, Origin {}) fails :wrong_trait_count(2)
  expect gallery.champions.is_empty()
}

test "an ancestor is remembered after it has been replaced" {
  var gallery = by_size()
  _ = gallery.enter("parent", 1.0, 0.5)
  _ = gallery.enter("stranger", 1.0, 3.5)
  origin = Origin { variation: "polish", parents: [0] }
  expect gallery.offer("child", Rating { score: 2.0, traits: [0.7] }, origin) == :improved
  expect gallery.ancestry([0]) == [
    Ancestor { id: 0, origin: Origin {}, score: 1.0, traits: [0.5] },
    Ancestor { id: 2, origin, score: 2.0, traits: [0.7] },
  ]

  expect gallery.ancestry([1]).is_empty()
}

// There are few values, so that entries often tie and share a cell. Some are off the grid.
type Few = Int where -1 <= it <= 4
data Entry { score: Few, x: Few, y: Few }

// Each candidate is its entry's position.
fn gallery_of(grid: Grid, entries: [Entry]) -> Gallery<Int> {
  var gallery = Gallery<Int>.new(grid)
  for i, entry in entries {
    rating = Rating { score: F64(entry.score), traits: [F64(entry.x), F64(entry.y)] }
    _ = gallery.offer(i, rating, Origin {})
  }

  gallery
}

fn winners(gallery: Gallery<Int>) -> Map<Cell, Int> {
  Map.of_pairs(gallery.champions.map((cell, champion) => (cell, champion.candidate)))
}

test "each cell has the first of the best entries that fell in it" (entries: List<Entry>) {
  grid = Grid.new([Axis.even("x", 0.0, 4.0, 2), Axis.new("y", [0.0, 1.0, 3.0])])
  gallery = gallery_of(grid, entries)
  var expected = Map<Cell, Int>()
  for i, entry in entries {
    if entry.x < 0 or entry.y < 0 or entry.y > 3 { continue }
    cell: Cell = [if entry.x < 2 { 0 } else { 1 }, if entry.y < 1 { 0 } else { 1 }]
    if entry.score > entries[expected.get_or_insert(cell, i)].score { expected[cell] = i }
  }

  expect winners(gallery) == expected
  expect gallery.coverage() == F64(expected.size) / 4.0
}

test "the older champion wins a tie in a merge" {
  var gallery = by_size()
  _ = gallery.enter("first in its cell", 1.0, 0.5)
  _ = gallery.enter("older", 5.0, 1.5)
  _ = gallery.enter("newer", 5.0, 0.5)
  gallery.merge_cells(Grid.new([Axis.even("size", 0.0, 4.0, 2)]))
  expect gallery.champions.size == 1 and gallery.champion_for([0.5])?.candidate == "older"
}

test "merging gives what the coarser grid would have had from the start" (entries: List<Entry>) {
  finer = Grid.new([Axis.even("x", 0.0, 4.0, 4), Axis.even("y", 0.0, 3.0, 3)])
  coarser = Grid.new([Axis.even("x", 0.0, 4.0, 2), Axis.new("y", [0.0, 1.0, 3.0])])
  var gallery = gallery_of(finer, entries)
  gallery.merge_cells(coarser)
  expect winners(gallery) == winners(gallery_of(coarser, entries))
}
