// Counts how often each champion is drawn as a parent. Children are rated unfit while they're
// counted, so that the map stays put.
import random { Rng }

import elites { Axis, Grid, Rating, Search, Variation }

// A seed is a list of its own place, and a child lists the places of its parents.
type Places = List<Int>

fn clone(parent: Places, edit _rng: Rng) -> Places { parent }

fn join(first: Places, second: Places, edit _rng: Rng) -> Places { first + second }

fn grid_of(ranges: Size) -> Grid { Grid.new([Axis.even("place", 0.0, 240.0, ranges)]) }

fn plant(edit search: Search<Places>, place: Int, score: F64) {
  expect search.seed([place], _ => Rating { score, traits: [F64(place)] }).is_win
}

// The champions differ in score, in age and in how often their cells have changed hands.
fn search_of(places: [Int], variations: List<Variation<Places>>) -> Search<Places> {
  var search = Search<Places>.new(grid_of(240), variations)
  for i, place in places { plant(edit search, place, F64(i * 7 % 5 - 2) * 100.0) }
  for i in 0..10 { plant(edit search, places[0], F64(i)) }
  search
}

fn count_children(edit search: Search<Places>, children: Size, seed: Int) -> Map<Places, Int> {
  var counts = Map<Places, Int>(), rng = random.new(seed)
  search.run(children, edit rng, child => {
    counts.increment(child)
    none
  })

  counts
}

// A fair count is more than five standard deviations from its mean about once in a million times.
fn expect_even(counts: Map<Places, Int>, kinds: [Places]) {
  expect counts.keys().sorted() == kinds.sorted()
  mean = F64(counts.values().sum()) / F64(kinds.size)
  for _, count in counts { expect (F64(count) - mean).abs() < 5.0 * mean.sqrt() }
}

fn singles(places: [Int]) -> List<Places> { places.map(place => [place]) }

fn pairs(places: [Int]) -> List<Places> {
  places.flat_map(first => places.map(second => [first, second]))
}

test "every champion is equally likely to be a mutation's parent" {
  champions = each(1, 2, 7, 200)
  places = List.filled_by(champions, i => i * 77 % 240)
  var search = search_of(places, [Variation.mutation("clone", clone)])
  expect_even(count_children(edit search, 50_000, champions), singles(places))
}

test "a crossover's parents are drawn separately, so every pair is equally likely" {
  champions = each(1, 2, 5, 12)
  places = List.filled_by(champions, i => i * 77 % 240)
  var search = search_of(places, [Variation.crossover("join", join)])
  expect_even(count_children(edit search, 50_000, champions), pairs(places))
}

test "which variation is tried has no bearing on which parents it gets" {
  places = [30, 10, 20]
  variations = [Variation.mutation("clone", clone), Variation.crossover("join", join)]
  var search = search_of(places, variations)
  counts = count_children(edit search, 50_000, 1)
  expect_even(counts.filter((child, _) => child.size == 1), singles(places))
  expect_even(counts.filter((child, _) => child.size == 2), pairs(places))
}

test "after a merge, a cell's chance doesn't depend on how many it was made of" {
  var search = search_of([1, 2, 3, 4, 5, 100, 200, 201], [Variation.mutation("clone", clone)])
  search.merge_cells(grid_of(3))
  expect_even(count_children(edit search, 50_000, 1), singles([3, 100, 201]))
}

// The child has a place of its own, and then its parent's.
fn jump(parent: Places, edit _rng: Rng) -> Places { [99, parent[0]] }

test "a child that wins a cell is as likely a parent as the seeds for the rest of its run" {
  var search = search_of([1, 2], [Variation.mutation("jump", jump)]), rng = random.new(1)
  var counts = Map<Places, Int>(), has_won = false
  search.run(30_000, edit rng, child => {
    if has_won {
      counts.increment(copy child[1..2])
      return none
    }

    has_won = true
    Rating { score: -1000.0, traits: [F64(child[0])] }
  })

  expect_even(counts, singles([1, 2, 99]))
}
