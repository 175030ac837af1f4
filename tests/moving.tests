// Moves one edge of a search's grid.
import random

import elites { NotAMerge, Search }

import ./bits { rate, seeded_search }
import ./small {
  ancestor_ids, at, grid_of, places, plant, rated, unseeded, waiting_numbers, with_one_seed,
  with_waiting,
}

const infinity = F64.infinity()

fn edges_of(search: Search<u64>, axis: Int = 0) -> List<F64> {
  search.gallery.grid.axes[axis].edges
}

test "an end that moves out takes in what was off the grid" {
  var search = with_one_seed()
  expect plant(edit search, 7.0, [3.5]) == :off_grid
  search.move_edge("size", 3, 4.0)
  expect edges_of(search) == [0.0, 1.0, 2.0, 4.0] and search.gallery.coverage() == 1.0 / 3.0
  expect plant(edit search, 7.0, [3.5]) == :discovered
  expect places(search) == [([0], 0), ([2], 1)]
  expect plant(edit search, 8.0, [4.0]) == :improved
  expect plant(edit search, 9.0, [4.5]) == :off_grid
}

test "seeds are judged by an inner edge as it stands" {
  var search = with_one_seed()
  search.move_edge("size", 1, 1.5)
  expect plant(edit search, 4.0, [1.2]) == :no_better
  expect plant(edit search, 4.0, [1.5]) == :discovered
  expect places(search) == [([0], 0), ([1], 1)]
  search.move_edge("size", 1, 0.75)
  expect plant(edit search, 6.0, [0.8]) == :improved
  expect places(search) == [([0], 0), ([1], 2)]
}

test "a waiting child is judged by the new edges, and an earlier miss stays counted" {
  var search = with_waiting(2)
  rating = at(7.0, -2.0)
  expect search.report([rated(0, rating)]) == [:off_grid]
  search.move_edge("size", 0, -infinity)
  expect waiting_numbers(search) == [1]
  expect search.report([rated(1, rating)]) == [:improved]
  expect ancestor_ids(search, 0) == [0, 1]
  payoff = search.standings()[0].payoff
  expect payoff.tries == 2 and payoff.wins == 1 and payoff.off_grid == 1
  search.move_edge("size", 0, -10.0)
  expect plant(edit search, 9.0, [-11.0]) == :off_grid
}

test "an end that moves in still includes its own value" {
  var search = with_one_seed()
  search.move_edge("size", 3, 2.5)
  expect plant(edit search, 7.0, [2.8]) == :off_grid
  expect plant(edit search, 7.0, [2.5]) == :discovered
  expect places(search) == [([0], 0), ([2], 1)]
}

test "a move is refused for its axis, then its position, and then its value" {
  var search = with_one_seed()
  position = each(-1, 4)
  expect search.move_edge("weight", 9, F64.nan()) fails :no_such_axis("weight")
  expect search.move_edge("size", position, F64.nan()) fails :no_such_edge(position)
  expect search.move_edge("size", 2, each(F64.nan(), 1.0, 3.0, infinity)) fails :bad_value(_)

  // This would also leave the seed off the grid.
  expect search.move_edge("size", 0, 1.0) fails :bad_value(_)
  expect edges_of(search) == [0.0, 1.0, 2.0, 3.0] and places(search) == [([0], 0)]
}

test "moving an edge to where it stands changes nothing" {
  var search = with_one_seed()
  search.move_edge("size", 2, 2.0)
  expect edges_of(search) == [0.0, 1.0, 2.0, 3.0] and places(search) == [([0], 0)]
}

test "a merge is checked against the new edges" {
  var search = with_one_seed()
  search.move_edge("size", 2, 2.5)
  expect search.merge_cells(grid_of([0.0, 2.0, 3.0])) fails NotAMerge {}
  search.merge_cells(grid_of([0.0, 2.5, 3.0]))
  expect search.gallery.coverage() == 0.5
}

test "only the named axis changes" {
  var search = unseeded(["size", "speed"])
  search.move_edge("speed", 3, 6.0)
  expect edges_of(search, 0) == [0.0, 1.0, 2.0, 3.0] and edges_of(search, 1) == [0.0, 1.0, 2.0, 6.0]
  expect plant(edit search, 1.0, [5.0, 0.5]) == :off_grid
  expect plant(edit search, 1.0, [0.5, 5.0]) == :discovered
  expect places(search) == [([0, 2], 0)]
}

test "a champion that an edge passes goes to the next cell, with its ancestry" {
  var search = with_one_seed(), rng = random.new(1)
  search.run(1, edit rng, _ => at(6.0, 0.75))
  plant(edit search, 1.0, [2.5])
  champion = search.gallery.champions[[0]]
  ancestry = search.gallery.ancestry([0])

  // A range includes its lower edge, so the edge only has to reach the champion.
  search.move_edge("size", 1, 0.75)
  expect places(search) == [([1], 1), ([2], 2)] and search.gallery.coverage() == 2.0 / 3.0
  expect search.gallery.champion_for([0.75]) == champion
  expect search.gallery.ancestry([1]) == ancestry and search.gallery.ancestry([0]).is_empty()
  search.move_edge("size", 1, 0.8)
  expect places(search) == [([0], 1), ([2], 2)]
}

test "a move that would leave a champion off the grid is refused" {
  var search = with_one_seed()
  search.move_edge("size", 3, infinity)
  plant(edit search, 1.0, [infinity])
  expect search.move_edge("size", 0, 0.6) fails :champion_off_grid(0)
  expect search.move_edge("size", 3, F64.max_value()) fails :champion_off_grid(1)
  expect edges_of(search) == [0.0, 1.0, 2.0, infinity] and places(search) == [([0], 0), ([2], 1)]
}

test "an end may move right up to a champion, and past its ancestors" {
  var search = with_one_seed(), rng = random.new(1)
  search.run(1, edit rng, _ => at(6.0, 0.75))
  plant(edit search, 1.0, [2.5])
  search.move_edge("size", 0, 0.75)
  search.move_edge("size", 3, 2.5)
  expect places(search) == [([0], 1), ([2], 2)]
  expect search.gallery.ancestry([0]).map(ancestor => ancestor.traits[0]) == [0.5, 0.75]
}

test "a move that would put two champions in one cell is refused, whichever is better" {
  var search = with_one_seed()
  plant(edit search, each(4.0, 5.0, 6.0), [1.5])
  expect search.move_edge("size", 1, each(0.25, 0.5, 1.75)) fails :champions_share_cell(0, 1)
  expect edges_of(search) == [0.0, 1.0, 2.0, 3.0] and places(search) == [([0], 0), ([1], 1)]
}

test "champions change cells all together or not at all" {
  var search = unseeded(["size", "speed"])
  for traits in [[0.5, 1.2], [1.5, 0.5], [2.5, 1.2], [1.5, 1.6]] { plant(edit search, 1.0, traits) }
  expect search.move_edge("speed", 1, 1.8) fails :champions_share_cell(1, 3)
  expect places(search) == [([0, 1], 0), ([1, 0], 1), ([2, 1], 2), ([1, 1], 3)]
  search.move_edge("speed", 1, 1.6)
  expect places(search) == [([0, 0], 0), ([1, 0], 1), ([2, 0], 2), ([1, 1], 3)]
}

test "a search carries on just as it would have, after an edge moves there and back" (start: Int) {
  var moved = seeded_search(), plain = seeded_search()
  var rng = random.new(start), same_rng = random.new(start)
  for byte in [0x07, 0x01, 0xff] {
    moved.seed(u8(byte), rate)
    plain.seed(u8(byte), rate)
  }

  moved.move_edge("ones", 3, 3.5)
  expect moved.gallery.champions[[2]].candidate == 0x07
  moved.move_edge("ones", 3, 3.0)
  moved.run(20, edit rng, rate)
  plain.run(20, edit same_rng, rate)
  expect moved.gallery.champions == plain.gallery.champions
  expect moved.standings() == plain.standings()
}
