import random

import elites { NotAMerge }

import ./bits { champions_in_order, grid_of, rate, seeded_search }

test "merged cells keep the best of their champions, with their ancestries" {
  var search = seeded_search(), rng = random.new(1)
  search.run(3000, edit rng, rate)
  ancestry = search.gallery.ancestry([5])
  search.merge_cells(grid_of(3))
  expect champions_in_order(search) == [0xc0, 0xf8, 0xff]
  expect search.gallery.ancestry([1]) == ancestry
}

test "a search carries on after a merge" {
  var search = seeded_search(), rng = random.new(1)
  search.run(5, edit rng, rate)
  search.merge_cells(grid_of(3))
  expect search.gallery.coverage() < 1.0
  search.run(3000, edit rng, rate)
  expect search.gallery.coverage() == 1.0 and search.gallery.best()?.candidate == 0xff
}

test "a grid that would split a cell is refused" {
  var search = seeded_search()
  expect search.merge_cells(grid_of(each(2, 18))) fails NotAMerge {}
  expect search.gallery.grid.cell_count() == 9 and champions_in_order(search) == [0]
}
