import random { Rng }

import elites { Favoring, Grid, Rating, Search, Variation }

fn step(number: Int, edit _rng: Rng, change: Int) -> Int { number + change }

// It has one cell, so only the variation that leads toward a higher score can win.
fn climber(favoring: Favoring) -> Search<Int> {
  variations = [Variation.mutation("up", step(_, _, 1)), Variation.mutation("down", step(_, _, -1))]
  var search = Search<Int>.new(Grid.new([]), variations, favoring)
  search.seed(0, higher_is_better)
  search
}

fn higher_is_better(number: Int) -> Rating { Rating { score: F64(number), traits: [] } }

test "a variation that pays off gets most of the tries, and the other still gets some" {
  var search = climber(Favoring {}), rng = random.new(each(0..5))
  search.run(2000, edit rng, higher_is_better)
  [up, down] = search.standings() else panic("there are two variations")
  expect up.name == "up" and up.payoff.tries + down.payoff.tries == 2000
  expect up.payoff.wins == up.payoff.tries and down.payoff.wins == 0
  expect search.gallery.best()?.candidate == up.payoff.wins

  // Half of the exploration's fifth is 200 tries.
  expect 150 < down.payoff.tries < 300
  expect 0.89 < up.chance < 0.9
}

test "the favor moves when another variation starts to pay off" {
  var search = climber(Favoring {}), rng = random.new(each(0..5))
  search.run(5000, edit rng, higher_is_better)
  search.run(2000, edit rng, number => Rating { score: F64(1_000_000 - number), traits: [] })
  expect search.standings()[1].chance > 0.85
}

test "with full exploration, no variation is favored" {
  var search = climber(Favoring { exploration: 1.0 }), rng = random.new(each(0..5))
  search.run(2000, edit rng, higher_is_better)
  expect search.standings().all(it => it.chance == 0.5 and 900 < it.payoff.tries < 1100)
}

test "children that are unfit are counted, and seeds aren't" {
  var search = climber(Favoring {}), rng = random.new(1)
  expect search.standings().all(it => it.payoff.tries == 0 and it.chance == 0.5)
  search.run(30, edit rng, _ => none)
  expect search.standings().sum(it => it.payoff.unfit) == 30
}

fn gamble(number: Int, edit rng: Rng, odds: F64) -> Int {
  if rng.chance(odds) { number + 1 } else { number }
}

// Late in a search, hundreds of tries may pass between one win and the next.
test "the better variation is favored even when wins are rare" {
  variations = [
    Variation.mutation("seldom", gamble(_, _, 0.002)),
    Variation.mutation("hardly ever", gamble(_, _, 0.0004)),
  ]

  var search = Search<Int>.new(Grid.new([]), variations), rng = random.new(each(0..3))
  search.seed(0, higher_is_better)
  search.run(50_000, edit rng, higher_is_better)
  expect search.standings()[0].payoff.tries > 35_000
}

// The chance can go from 0.1 to 0.9. In 300 tries, a memory of 200 gets about halfway.
test "a short memory moves the favor sooner than a long one" {
  (memory, low, high) = each((5, 0.89, 0.91), (200, 0.4, 0.6), (100_000, 0.1, 0.2))
  var search = climber(Favoring { memory }), rng = random.new(each(0..5))
  search.run(5000, edit rng, higher_is_better)
  search.run(300, edit rng, number => Rating { score: F64(1_000_000 - number), traits: [] })
  expect low < search.standings()[1].chance < high
}

test "a variation is tried as often as its standing says" {
  variations = [
    Variation.mutation("sometimes", gamble(_, _, 0.2)),
    Variation.mutation("never", gamble(_, _, 0.0)),
    Variation.mutation("often", gamble(_, _, 0.7)),
  ]

  favoring = Favoring { memory: 50, exploration: each(0.0, 0.2, 0.6) }
  var search = Search<Int>.new(Grid.new([]), variations, favoring), rng = random.new(1)
  search.seed(0, higher_is_better)
  var due = [0.0; 3]
  for _ in 0..20_000 {
    for i, standing in search.standings() { due[i] += standing.chance }
    search.run(1, edit rng, higher_is_better)
  }

  tries = search.standings().map(it => it.payoff.tries)
  for i, count in tries { expect (F64(count) - due[i]).abs() < 5.0 * due[i].sqrt() }
  expect tries[1] < tries[0] < tries[2]
}
