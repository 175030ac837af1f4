// Hands children out, and takes their ratings back later.
import random { Rng }

import elites { Favoring, Mistake, Origin, Rating, Refusal, Search, Variation }

import ./bits { rate, seeded_search }
import ./small { ancestor_ids, at, grid_of, rated, unseeded, waiting_numbers, with_waiting }

fn champion_ids(search: Search<u64>) -> List<Int> {
  search.gallery.champions.map((_, champion) => Int(champion.id)).sorted()
}

test "children that are handed out wait, and aren't tries" {
  search = with_waiting(4)
  expect waiting_numbers(search) == [0, 1, 2, 3] and search.waiting.count() == 4
  expect champion_ids(search) == [0]
  expect search.standings()[0].payoff.tries == 0 and search.standings()[0].waiting == 4
  expect search.waiting.get(2)?.origin == Origin { variation: "draw", parents: [0] }
  expect search.waiting.get(each(-1, 4)) is none
}

test "numbers carry on from batch to batch, and a run's children take none" {
  var search = with_waiting(0), rng = random.new(2)
  expect search.hand_out(2, edit rng) == [0, 1]
  search.run(10, edit rng, _ => at(1.0, 1.5))
  expect search.hand_out(0, edit rng).is_empty()
  expect search.hand_out(3, edit rng) == [2, 3, 4]
  expect waiting_numbers(search) == [0, 1, 2, 3, 4]
}

test "handing out needs a champion, even for no children" {
  var search = unseeded(), rng = random.new(1)
  expect search.hand_out(each(0, 3), edit rng) fails :no_champions
  expect search.waiting.count() == 0
}

// With an exploration of 1 and unfit children, a run moves no chance and no champion either.
test "a batch has the children that a run would breed from the same champions" (seed: Int) {
  variations = [Variation.mutation("flip", bits.flip), Variation.crossover("splice", bits.splice)]
  var search = Search<u8>.new(bits.grid_of(9), variations, Favoring { exploration: 1.0 })
  for byte in [u8(0x01), 0x33, 0xfe] { search.seed(byte, rate) }

  var run = copy search, run_rng = random.new(seed), bred = List<u8>()
  run.run(30, edit run_rng, byte => {
    bred.push(byte)
    none
  })

  var rng = random.new(seed)
  _ = search.hand_out(30, edit rng)
  expect search.waiting.children().map(child => child.candidate) == bred
  expect search.standings().map(it => it.waiting) == run.standings().map(it => it.payoff.tries)
  expect rng.next() == run_rng.next()
}

test "a report gives each child's outcome in the order listed, and counts its try" {
  var search = with_waiting(4)
  outcomes = search.report([
    rated(3, none),
    rated(2, at(9.0, 3.5)),
    rated(1, at(5.0, 0.2)),
    rated(0, at(1.0, 1.5)),
  ])

  expect outcomes == [:unfit, :off_grid, :no_better, :discovered]
  expect search.gallery.coverage() == 2.0 / 3.0
  standing = search.standings()[0]
  payoff = standing.payoff
  expect payoff.tries == 4 and payoff.wins == 1 and payoff.off_grid == 1 and payoff.unfit == 1
  expect standing.waiting == 0 and (payoff.recent_win_rate - 0.4).abs() < 1e-12
}

test "within a report, ratings take effect in order of number" {
  var search = with_waiting(3)
  winner = search.waiting.get(1)?.candidate
  outcomes = search.report([rated(2, at(8.0, 1.5)), rated(1, at(8.0, 1.2)), rated(0, at(7.0, 1.9))])
  expect outcomes == [:no_better, :improved, :discovered]
  expect search.gallery.champions[[1]].candidate == winner and search.gallery.champions[[1]].id == 2
}

test "an earlier report takes effect first, whatever its numbers" {
  var search = with_waiting(3)
  winner = search.waiting.get(2)?.candidate
  expect search.report([rated(2, at(8.0, 1.5))]) == [:discovered]
  expect search.report([rated(1, at(8.0, 1.2)), rated(0, at(7.0, 1.9))]) == [:no_better, :no_better]
  expect search.gallery.champions[[1]].candidate == winner and search.gallery.champions[[1]].id == 1
}

test "a winner's ancestry names a parent that was replaced while it waited" {
  var search = with_waiting(1)
  expect search.seed(1, _ => at(6.0, 0.5)) == :improved and champion_ids(search) == [1]
  expect search.report([rated(0, at(2.0, 2.5))]) == [:discovered]
  expect search.gallery.champions[[2]].id == 2 and ancestor_ids(search, 2) == [0, 2]
  expect search.gallery.ancestry([2])[1].origin == Origin { variation: "draw", parents: [0] }
}

test "a child that waits through a merge is judged on the coarser grid" {
  var search = with_waiting(2)
  search.seed(1, _ => at(9.0, 1.5))
  search.merge_cells(grid_of([0.0, 2.0, 3.0]))
  expect champion_ids(search) == [1] and waiting_numbers(search) == [0, 1]
  expect search.report([rated(0, at(7.0, 0.5)), rated(1, at(10.0, 0.1))]) == [:no_better, :improved]
  expect search.gallery.champions[[0]].id == 2 and ancestor_ids(search, 0) == [0, 2]
}

test "a report with a mistake is refused whole" {
  (second, mistake) = each(
    (rated(1, at(F64.nan(), 0.5)), Mistake.bad_rating(:nan_score)),
    (rated(1, at(1.0, F64.nan())), Mistake.bad_rating(:nan_trait("size"))),
    (
      rated(1, Rating { score: 1.0, traits: [0.5, 0.5] }),
      Mistake.bad_rating(:wrong_trait_count(2)),
    ),
    (rated(0, at(6.0, 0.5)), Mistake.listed_twice),
    (rated(0, at(F64.nan(), 0.5)), Mistake.listed_twice),
    (rated(7, at(6.0, 0.5)), Mistake.never_handed_out),
    (rated(3, none), Mistake.never_handed_out),
    (rated(-1, none), Mistake.never_handed_out),
  )

  var search = with_waiting(3), refusal: Refusal? = none
  _ = search.report([rated(0, at(6.0, 0.5)), second]) catch e { refusal = e }
  expect refusal == Refusal { number: second.number, mistake }
  expect waiting_numbers(search) == [0, 1, 2] and champion_ids(search) == [0]
  expect search.standings() == with_waiting(3).standings()

  expect search.report([rated(0, at(6.0, 0.5))]) == [:improved]
  expect search.report([rated(0, at(6.0, 0.5))]) fails Refusal {
    number: 0,
    mistake: :no_longer_waiting,
  }
}

test "a refusal is for the first wrong entry in the order listed" {
  var search = with_waiting(3)
  expect search.report([rated(7, at(6.0, 0.5)), rated(1, at(F64.nan(), 0.5))]) fails Refusal {
    number: 7,
    mistake: :never_handed_out,
  }

  expect search.report([rated(2, at(F64.nan(), 0.5)), rated(-1, none)]) fails Refusal {
    number: 2,
    mistake: :bad_rating(:nan_score),
  }

  // Of a repeated number, it's the second entry that's wrong.
  expect search.report([rated(0, none), rated(7, none), rated(0, none)]) fails Refusal {
    number: 7,
    mistake: :never_handed_out,
  }
}

test "an empty report or withdrawal needs no champion" {
  var search = unseeded()
  expect search.report([]).is_empty()
  expect search.withdraw([]) succeeds
}

test "a withdrawn child stops waiting, and is no try" {
  var search = with_waiting(3), rng = random.new(2)
  search.withdraw([1])
  standing = search.standings()[0]
  expect waiting_numbers(search) == [0, 2] and standing.waiting == 2 and standing.withdrawn == 1
  expect standing.payoff.tries == 0 and standing.payoff.recent_win_rate == 1.0

  expect search.report([rated(1, none)]) fails Refusal { number: 1, mistake: :no_longer_waiting }
  expect search.withdraw([2, 1]) fails Refusal { number: 1, mistake: :no_longer_waiting }
  expect waiting_numbers(search) == [0, 2]

  search.run(10, edit rng, _ => at(1.0, 1.5))
  expect search.standings()[0].payoff.tries == 10 and waiting_numbers(search) == [0, 2]
  expect search.hand_out(1, edit rng) == [3]
}

test "a withdrawal with a mistake is refused whole, for its first wrong number" {
  var search = with_waiting(3)
  search.report([rated(1, none)])
  before = search.standings()
  expect search.withdraw([2, 3, 1]) fails Refusal { number: 3, mistake: :never_handed_out }
  expect search.withdraw([2, 1, -1]) fails Refusal { number: 1, mistake: :no_longer_waiting }
  expect search.withdraw([0, 2, 2, 0]) fails Refusal { number: 2, mistake: :listed_twice }
  expect waiting_numbers(search) == [0, 2] and search.standings() == before
}

fn has_win_rate(search: Search<u64>, expected: F64) -> Bool {
  (search.standings()[0].payoff.recent_win_rate - expected).abs() <= 1e-12
}

test "a batch is large if it ever had more children than the memory" {
  (children, expected) = each((2, 1.0 / 4.0), (3, 1.0 / 3.0))
  var search = with_waiting(children, Favoring { memory: 2 })
  if children == 3 { search.withdraw([2]) }
  search.report([rated(0, none), rated(1, none)])
  expect has_win_rate(search, expected)
}

test "the memory stretches for a child that a large batch joined, and not for a later one" {
  var search = with_waiting(1, Favoring { memory: 2 }), rng = random.new(2)
  _ = search.hand_out(2, edit rng)
  search.withdraw([1, 2])
  expect search.hand_out(1, edit rng) == [3]
  search.run(2, edit rng, _ => none)
  expect has_win_rate(search, 0.25)
  search.report([rated(3, at(6.0, 0.5))])
  expect has_win_rate(search, 0.625)
  search.report([rated(0, none)])
  expect has_win_rate(search, 0.5)
}

test "a copy of a search has waiting children and champions of its own" {
  var original = with_waiting(2, Favoring { memory: 2 })
  var copied = copy original
  expect copied.report([rated(0, at(6.0, 0.5))]) == [:improved]
  copied.withdraw([1])

  standing = original.standings()[0]
  expect waiting_numbers(original) == [0, 1] and champion_ids(original) == [0]
  expect standing.payoff.tries == 0 and standing.withdrawn == 0
  expect original.report([rated(0, at(1.0, 0.5))]) == [:no_better]
  expect copied.gallery.best()?.score == 6.0
}

fn rate_harshly(byte: u8) -> Rating? {
  if byte % 7 == 3 { return none }
  if byte % 5 == 1 { at(1.0, 99.0) } else { rate(byte) }
}

test "handing out and reporting one child at a time gives the search that a run gives" {
  seed = each(0..5)

  // That's so even if a large batch is waiting.
  backlog = each(0, 500)
  var search = seeded_search(), rng = random.new(seed)
  _ = search.hand_out(backlog, edit rng)

  var run = copy search, run_rng = copy rng
  run.run(1000, edit run_rng, rate_harshly)
  expect run.standings().all(it => it.payoff.unfit > 0 and it.payoff.off_grid > 0)

  for number in backlog..backlog + 1000 {
    expect search.hand_out(1, edit rng) == [number]
    child = try search.waiting.get(number)
    search.report([rated(number, rate_harshly(child.candidate))])
  }

  expect search.gallery.champions.entry_list() == run.gallery.champions.entry_list()
  for cell, _ in run.gallery.champions {
    expect search.gallery.ancestry(cell) == run.gallery.ancestry(cell)
  }

  expect search.standings() == run.standings() and rng.next() == run_rng.next()
}

// It can't be copied, compared or printed.
unique type Casting { generation: Int }

fn recast(parent: Casting, edit _rng: Rng) -> Casting {
  Casting { generation: parent.generation + 1 }
}

test "a candidate that can't be copied can be handed out, and can win" {
  var search = Search<Casting>.new(grid_of([0.0, 1.0]), [Variation.mutation("recast", recast)])
  var rng = random.new(1)
  search.seed(Casting { generation: 0 }, _ => at(0.0, 0.5))
  expect search.hand_out(2, edit rng) == [0, 1]
  expect search.waiting.get(1)?.candidate.generation == 1
  for child in search.waiting.children() { expect child.candidate.generation == 1 }
  expect search.report([rated(1, at(1.0, 0.5))]) == [:improved]
  expect search.gallery.best()?.candidate.generation == 1
}
