// Hands children out, and takes their ratings back later.
import random { Rng }

import elites { Axis, Grid, Origin, Rating, Search, Variation }

import ./bits { rate, seeded_search }

// Each child is a fresh random number, so that it can be told from the others.
fn draw(_parent: u64, edit rng: Rng) -> u64 { rng.next() }

fn at(score: F64, place: F64) -> Rating { Rating { score, traits: [place] } }

fn grid_of(edges: [F64]) -> Grid { Grid.new([Axis.new("place", edges)]) }

fn unseeded() -> Search<u64> {
  Search<u64>.new(grid_of([0.0, 1.0, 2.0, 3.0]), [Variation.mutation("draw", draw)])
}

// Returns a search with one seed, that has handed out this many children.
fn with_waiting(children: Size) -> Search<u64> {
  var search = unseeded(), rng = random.new(1)
  search.seed(0, _ => at(5.0, 0.5))
  _ = search.hand_out(children, edit rng)
  search
}

fn waiting_numbers<T: Owned>(search: Search<T>) -> List<Int> {
  search.waiting.children().map(child => child.number)
}

fn champion_ids(search: Search<u64>) -> List<Int> {
  search.gallery.champions.map((_, champion) => Int(champion.id)).sorted()
}

test "children that are handed out wait, and aren't tries" {
  search = with_waiting(4)
  expect waiting_numbers(search) == [0, 1, 2, 3] and search.waiting.count() == 4
  expect champion_ids(search) == [0]
  expect search.standings()[0].payoff.tries == 0 and search.standings()[0].waiting == 4
  expect search.waiting.get(2)?.origin == Origin { variation: "draw", parents: [0] }
  expect search.waiting.get(each(-1, 4)) is none
}

test "numbers carry on from batch to batch, and a run's children take none" {
  var search = with_waiting(0), rng = random.new(2)
  expect search.hand_out(2, edit rng) == [0, 1]
  search.run(10, edit rng, _ => at(1.0, 1.5))
  expect search.hand_out(0, edit rng).is_empty()
  expect search.hand_out(3, edit rng) == [2, 3, 4]
  expect waiting_numbers(search) == [0, 1, 2, 3, 4]
}

test "handing out needs a champion, even for no children" {
  var search = unseeded(), rng = random.new(1)
  expect search.hand_out(each(0, 3), edit rng) fails :no_champions
  expect search.waiting.count() == 0
}

// With an exploration of 1 and unfit children, a run moves no chance and no champion either.
test "a batch has the children that a run would breed from the same champions" (seed: Int) {
  variations = [Variation.mutation("flip", bits.flip), Variation.crossover("splice", bits.splice)]
  var search = Search<u8>.new(bits.grid_of(9), variations, elites.Favoring { exploration: 1.0 })
  for byte in [u8(0x01), 0x33, 0xfe] { search.seed(byte, rate) }

  var run = copy search, run_rng = random.new(seed), bred = List<u8>()
  run.run(30, edit run_rng, byte => {
    bred.push(byte)
    none
  })

  var rng = random.new(seed)
  _ = search.hand_out(30, edit rng)
  expect search.waiting.children().map(child => child.candidate) == bred
  expect search.standings().map(it => it.waiting) == run.standings().map(it => it.payoff.tries)
  expect rng.next() == run_rng.next()
}

// It can't be copied, compared or printed.
unique type Casting { generation: Int }

fn recast(parent: Casting, edit _rng: Rng) -> Casting {
  Casting { generation: parent.generation + 1 }
}

test "a candidate that can't be copied can be handed out" {
  var search = Search<Casting>.new(grid_of([0.0, 1.0]), [Variation.mutation("recast", recast)])
  var rng = random.new(1)
  search.seed(Casting { generation: 0 }, _ => at(0.0, 0.5))
  expect search.hand_out(2, edit rng) == [0, 1]
  expect search.waiting.get(1)?.candidate.generation == 1
  for child in search.waiting.children() { expect child.candidate.generation == 1 }
}
