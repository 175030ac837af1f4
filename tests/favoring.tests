import random

import elites { Favoring, Grid, Rating, Search, Variation }

import ./climbing { as_is, better, gamble, worse }

// It has one cell, so only a variation that leads toward a higher score can win.
fn seeded(variations: List<Variation<Rating>>, favoring: Favoring) -> Search<Rating> {
  var search = Search<Rating>.new(Grid.new([]), variations, favoring)
  search.seed(Rating { score: 0.0, traits: [] }, as_is)
  search
}

fn climber(favoring: Favoring) -> Search<Rating> {
  seeded([Variation.mutation("up", better), Variation.mutation("down", worse)], favoring)
}

// These scores are above any that a climb has reached, so from then on only "down" can win.
fn upside_down(candidate: Rating) -> Rating { Rating { ..candidate, score: 1e6 - candidate.score } }

test "a variation that pays off gets most of the tries, and the other still gets some" {
  var search = climber(Favoring {}), rng = random.new(each(0..5))
  search.run(2000, edit rng, as_is)
  [up, down] = search.standings() else panic("there are two variations")
  expect up.name == "up" and up.payoff.tries + down.payoff.tries == 2000
  expect up.payoff.wins == up.payoff.tries and down.payoff.wins == 0
  expect search.gallery.best()?.candidate.score == F64(up.payoff.wins)

  // Half of the exploration's fifth is 200 tries.
  expect 150 < down.payoff.tries < 300
  expect 0.89 < up.chance < 0.9
}

test "the favor moves when another variation starts to pay off" {
  var search = climber(Favoring {}), rng = random.new(each(0..5))
  search.run(5000, edit rng, as_is)
  search.run(2000, edit rng, upside_down)
  expect search.standings()[1].chance > 0.85
}

test "with full exploration, no variation is favored" {
  var search = climber(Favoring { exploration: 1.0 }), rng = random.new(each(0..5))
  search.run(2000, edit rng, as_is)
  expect search.standings().all(it => it.chance == 0.5 and 900 < it.payoff.tries < 1100)
}

test "children that are unfit are counted, and seeds aren't" {
  var search = climber(Favoring {}), rng = random.new(1)
  expect search.standings().all(it => it.payoff.tries == 0 and it.chance == 0.5)
  search.run(30, edit rng, _ => none)
  expect search.standings().sum(it => it.payoff.unfit) == 30
}

// Late in a search, hundreds of tries may pass between one win and the next.
test "the better variation is favored even when wins are rare" {
  variations = [
    Variation.mutation("seldom", gamble(_, _, 0.002)),
    Variation.mutation("hardly ever", gamble(_, _, 0.0004)),
  ]

  var search = seeded(variations, Favoring {}), rng = random.new(each(0..3))
  search.run(50_000, edit rng, as_is)
  expect search.standings()[0].payoff.tries > 35_000
}

// The chance can go from 0.1 to 0.9. In 300 tries, a memory of 200 gets about halfway.
test "a short memory moves the favor sooner than a long one" {
  (memory, low, high) = each((5, 0.89, 0.91), (200, 0.4, 0.6), (100_000, 0.1, 0.2))
  var search = climber(Favoring { memory }), rng = random.new(each(0..5))
  search.run(5000, edit rng, as_is)
  search.run(300, edit rng, upside_down)
  expect low < search.standings()[1].chance < high
}

test "a variation is tried as often as its standing says" {
  variations = [
    Variation.mutation("sometimes", gamble(_, _, 0.2)),
    Variation.mutation("never", gamble(_, _, 0.0)),
    Variation.mutation("often", gamble(_, _, 0.7)),
  ]

  favoring = Favoring { memory: 50, exploration: each(0.0, 0.2, 0.6) }
  var search = seeded(variations, favoring), rng = random.new(1)
  var due = [0.0; 3]
  for _ in 0..20_000 {
    for i, standing in search.standings() { due[i] += standing.chance }
    search.run(1, edit rng, as_is)
  }

  tries = search.standings().map(it => it.payoff.tries)
  for i, count in tries { expect (F64(count) - due[i]).abs() < 5.0 * due[i].sqrt() }
  expect tries[1] < tries[0] < tries[2]
}
