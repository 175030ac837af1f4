import random

import elites { Favoring, NotAMerge }

import ./bits { champions_in_order, grid_of, rate, seeded_search }
import ./small { places, plant, unseeded }

test "merged cells keep the best of their champions, with their ancestries" {
  var search = seeded_search(), rng = random.new(1)
  search.run(3000, edit rng, rate)
  ancestry = search.gallery.ancestry([5])
  search.merge_cells(grid_of(3))
  expect champions_in_order(search) == [0xc0, 0xf8, 0xff]
  expect search.gallery.ancestry([1]) == ancestry
}

test "a merged cell takes the place in the map of the first cell that it's made of" {
  var search = unseeded(favoring: Favoring { memory: 2 })
  for (score, size) in [(1.0, 2.5), (2.0, 0.5), (3.0, 1.5)] { plant(edit search, score, [size]) }
  search.merge_cells(small.grid_of([0.0, 1.0, 3.0]))
  expect places(search) == [([1], 2), ([0], 1)]
}

test "a search carries on after a merge" {
  var search = seeded_search(), rng = random.new(1)
  search.run(5, edit rng, rate)
  search.merge_cells(grid_of(3))
  expect search.gallery.coverage() < 1.0
  search.run(3000, edit rng, rate)
  expect search.gallery.coverage() == 1.0 and search.gallery.best()?.candidate == 0xff
}

test "a grid that would split a cell is refused" {
  var search = seeded_search()
  expect search.merge_cells(grid_of(each(2, 18))) fails NotAMerge {}
  expect search.gallery.grid.cell_count() == 9 and champions_in_order(search) == [0]
}
