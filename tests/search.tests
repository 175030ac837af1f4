import random { Rng }

import elites { Ancestor, Axis, Favoring, Grid, Id, Rating, Search, Variation }

import ./bits { champions_in_order, flip, grid_of, rate, seeded_search }
import ./small { draw, plant, with_one_seed }

test "a search finds the best of every kind" {
  var search = seeded_search(), rng = random.new(each(0..5))
  search.run(3000, edit rng, rate)
  expect search.gallery.coverage() == 1.0
  expect champions_in_order(search) == [0x00, 0x80, 0xc0, 0xe0, 0xf0, 0xf8, 0xfc, 0xfe, 0xff]
}

test "the same random numbers give the same search, however it's split into runs" (seed: Int) {
  var whole = seeded_search(), whole_rng = random.new(seed)
  whole.run(50, edit whole_rng, rate)

  var split = seeded_search(), split_rng = random.new(seed)
  for children in [20, 0, 30] { split.run(children, edit split_rng, rate) }
  expect split.gallery.champions == whole.gallery.champions
  expect split.standings() == whole.standings() and split_rng.next() == whole_rng.next()
}

test "a search that scores by a negated cost finds the cheapest of every kind" {
  var search = Search<u8>.new(grid_of(9), [Variation.mutation("flip", flip)]), rng = random.new(1)
  expect search.seed(0xff, rate_by_cost) == :discovered
  expect search.seed(0xf0, rate_by_cost) == :discovered
  expect search.seed(0x3c, rate_by_cost) == :improved
  search.run(3000, edit rng, rate_by_cost)
  expect champions_in_order(search) == [0x00, 0x01, 0x03, 0x07, 0x0f, 0x1f, 0x3f, 0x7f, 0xff]
}

fn rate_by_cost(byte: u8) -> Rating { Rating { ..rate(byte), score: -1.0 - F64(byte) } }

fn draw_for_two(_first: u64, _second: u64, edit rng: Rng) -> u64 { rng.next() }

test "the random numbers that a variation uses aren't used again" {
  variation = each(Variation.mutation("draw", draw), Variation.crossover("draw", draw_for_two))
  var search = Search<u64>.new(Grid.new([]), [variation]), rng = random.new(1)
  search.seed(0, _ => Rating { score: 0.0, traits: [] })
  var drawn = Set<u64>()
  for _ in 0..20 {
    search.run(1, edit rng, number => {
      expect drawn.add(number)
      none
    })

    var ahead = copy rng
    expect not drawn.has(ahead.next())
  }
}

test "a score of 0 ties with -0, and the least float above it wins" {
  var search = with_one_seed(Favoring { memory: 2 })
  expect plant(edit search, -0.0, [1.5]) == :discovered
  expect plant(edit search, 0.0, [1.5]) == :no_better
  expect plant(edit search, 5e-324, [1.5]) == :improved
}

test "an unfit candidate is never kept" {
  var search = seeded_search(), rng = random.new(1)
  expect search.seed(0xff, _ => none) == :unfit
  search.run(3000, edit rng, byte => if byte < 8 { rate(byte) } else { none })
  expect champions_in_order(search) == [0, 4, 6, 7]
}

test "a search needs variations with different names" {
  expect Search<u8>.new(grid_of(9), []) fails :no_variations
  twice = Variation.mutation("flip", flip)
  expect Search<u8>.new(grid_of(9), [twice, twice]) fails :repeated_variation("flip")
}

test "a run needs a champion to breed from" {
  var search = Search<u8>.new(grid_of(9), [Variation.mutation("flip", flip)]), rng = random.new(1)
  expect search.seed(0, _ => Rating { score: 1.0, traits: [99.0] }) == :off_grid
  expect search.run(1, edit rng, rate) fails :no_champions
}

test "a faulty rating fails a seed or a run, and isn't counted as a try" {
  var search = seeded_search(), rng = random.new(1)
  nan_score = Rating { score: F64.nan(), traits: [1.0] }
  expect search.seed(1, _ => nan_score) fails :nan_score
  expect search.run(9, edit rng, _ => nan_score) fails :nan_score
  nan_trait = Rating { score: 1.0, traits: [F64.nan()] }
  expect search.seed(1, _ => nan_trait) fails :nan_trait("ones")
  expect search.run(9, edit rng, _ => nan_trait) fails :nan_trait("ones")
  no_traits = Rating { score: 1.0, traits: [] }
  expect search.seed(1, _ => no_traits) fails :wrong_trait_count(0)
  expect search.run(9, edit rng, _ => no_traits) fails :wrong_trait_count(0)
  expect champions_in_order(search) == [0]
  expect search.standings() == seeded_search().standings()
}

test "a rating fails for its score, then its count of traits, and then its first NaN trait" {
  grid = Grid.new([Axis.even("a", 0.0, 1.0, 1), Axis.even("b", 0.0, 1.0, 1)])
  var search = Search<u64>.new(grid, [Variation.mutation("draw", draw)])
  expect plant(edit search, F64.nan(), [F64.nan()]) fails :nan_score
  expect plant(edit search, 1.0, [F64.nan()]) fails :wrong_trait_count(1)
  expect plant(edit search, 1.0, [F64.nan(), F64.nan()]) fails :nan_trait("a")

  // That's so even if an earlier trait is off the grid.
  expect plant(edit search, 1.0, [9.0, F64.nan()]) fails :nan_trait("b")
}

data OutOfTime {}

test "a failure stops a run, and keeps what it had found" {
  var stopped = seeded_search(), rng = random.new(1), rated = 0
  expect stopped.run(1000, edit rng, byte => {
    if rated == 40 { fail OutOfTime {} }
    rated += 1
    rate(byte)
  }) fails OutOfTime {}

  var finished = seeded_search(), same_rng = random.new(1)
  finished.run(40, edit same_rng, rate)
  expect stopped.gallery.champions.size > 1
  expect stopped.gallery.champions == finished.gallery.champions
}

// Each of these candidates spells out how it was made, so its ancestry can be checked against it.

fn wrap(parent: Text, edit _rng: Rng) -> Text { "wrap({parent})" }

fn pair(first: Text, second: Text, edit _rng: Rng) -> Text { "pair({first},{second})" }

fn spelled_out(ancestry: [Ancestor], id: Id) -> Text {
  ancestor = ancestry.first_where(it => it.id == id) else panic("an ancestor is missing")
  variation = ancestor.origin.variation else return "seed"
  "{variation}({ancestor.origin.parents.map(parent => spelled_out(ancestry, parent)).join(",")})"
}

fn rate_by_length(text: Text) -> Rating {
  Rating { score: F64(text.size), traits: [F64(text.size % 5)] }
}

test "an ancestry says how its champion was really made" (seed: Int) {
  grid = Grid.new([Axis.even("remainder", 0.0, 5.0, 5)])
  variations = [Variation.mutation("wrap", wrap), Variation.crossover("pair", pair)]
  var search = Search<Text>.new(grid, variations), rng = random.new(seed)
  search.seed("seed", rate_by_length)
  search.run(20, edit rng, rate_by_length)
  for cell, champion in search.gallery.champions {
    expect spelled_out(search.gallery.ancestry(cell), champion.id) == champion.candidate
  }
}
