// Which variation is favored when children are rated in batches.
import random { Rng }

import elites { Axis, Favoring, Grid, Rating, Search, Standing, Variation, Verdict }

import ./climbing { as_is, better, gamble, same }

// Returns a search with a score of 0 in each of its 100 cells.
fn filled(variations: List<Variation<Rating>>, favoring: Favoring = Favoring {}) -> Search<Rating> {
  grid = Grid.new([Axis.even("x", 0.0, 100.0, 100)])
  var search = Search<Rating>.new(grid, variations, favoring)
  for x in 0..100 { search.seed(Rating { score: 0.0, traits: [F64(x)] }, as_is) }

  search
}

fn better_and_same() -> Search<Rating> {
  filled([Variation.mutation("better", better), Variation.mutation("same", same)])
}

fn often_and_seldom() -> Search<Rating> {
  filled([
    Variation.mutation("often", gamble(_, _, 0.5)),
    Variation.mutation("seldom", gamble(_, _, 0.05)),
  ])
}

fn is_from(search: Search<Rating>, number: Int, variation: Text) -> Bool {
  search.waiting.get(number)?.origin.variation == variation
}

fn verdict_on(search: Search<Rating>, number: Int) -> Verdict {
  child = search.waiting.get(number) else panic("only a waiting child is rated")
  Verdict { number, rating: child.candidate }
}

fn report(edit search: Search<Rating>, numbers: [Int]) {
  search.report(numbers.map(number => verdict_on(search, number)))
}

fn do_batch(edit search: Search<Rating>, children: Size, edit rng: Rng) {
  numbers = search.hand_out(children, edit rng)
  report(edit search, numbers)
}

fn tries_and_wins(standing: Standing) -> (Int, Int) {
  (standing.payoff.tries, standing.payoff.wins)
}

fn is_favored(search: Search<Rating>, variation: Int) -> Bool {
  search.standings()[variation].chance > 0.5
}

type Form = whole | singly | singly_shuffled | handed_out_in_parts

// A cell is won by the first child to improve on it, so a batch's wins come before its misses.
test "the variation that wins every cell is favored after each large batch" {
  form = each(Form.all)
  var search = better_and_same(), rng = random.new(1)
  for _ in 0..10 {
    var numbers = List<Int>()
    part = if form == :handed_out_in_parts { 100 } else { 5000 }
    while numbers.size < 5000 { numbers += search.hand_out(part, edit rng) }
    if form == :singly_shuffled { rng.shuffle(edit numbers) }
    per_report = if form is :singly | :singly_shuffled { 1 } else { 5000 }
    for listed in numbers.chunks(per_report) { report(edit search, listed) }
    expect search.standings()[0].chance > 0.7
  }
}

test "the variation that wins more often gets most of the tries in large batches" {
  (batches, children) = each((40, 5000), (100, 2000))
  var search = often_and_seldom(), rng = random.new(each(1, 2, 3))
  for _ in 0..batches {
    do_batch(edit search, children, edit rng)
    expect is_favored(search, 0)
  }

  expect search.standings()[0].payoff.tries >= 140_000
}

// Every child of "better" is unfit, and every child of "same" gets this score.
fn do_upset_batch(edit search: Search<Rating>, children: Size, score: F64, edit rng: Rng) {
  numbers = search.hand_out(children, edit rng)
  search.report(numbers.map(number => {
    rating = verdict_on(search, number).rating.map(it => Rating { ..it, score })
    Verdict { number, rating: if is_from(search, number, "same") { rating } else { none } }
  }))
}

test "a variation that stops paying off in large batches loses the favor" {
  var search = better_and_same(), rng = random.new(1)
  for _ in 0..40 { do_batch(edit search, 5000, edit rng) }
  for score in [100.0, 101.0, 102.0] { do_upset_batch(edit search, 5000, score, edit rng) }
  expect is_favored(search, 1)
}

test "the favor follows what pays off while many children are always waiting" {
  (backlog, per_turn) = each((5000, 1), (5000, 100), (10_000, 5000))
  var search = better_and_same(), rng = random.new(1), oldest = 0
  _ = search.hand_out(backlog, edit rng)
  while oldest < 50_000 {
    report(edit search, List.filled_by(per_turn, i => oldest + i))
    oldest += per_turn
    _ = search.hand_out(per_turn, edit rng)
    if oldest >= 200 { expect is_favored(search, 0) }
  }
}

test "replacing lost children partway through a large batch doesn't cost the favor" {
  var search = better_and_same(), rng = random.new(1)
  for _ in 0..5 {
    var replacements = List<Int>()
    for number in search.hand_out(5000, edit rng) {
      if number % 100 == 99 {
        search.withdraw([number])
        replacements += search.hand_out(1, edit rng)
      } else {
        report(edit search, [number])
      }
    }

    report(edit search, replacements)
    expect search.standings()[0].chance > 0.7
  }
}

test "the favor moves in one large batch, however long it took to earn in a run" {
  var search = better_and_same(), rng = random.new(1)
  search.run(20_000, edit rng, as_is)
  do_upset_batch(edit search, 20_000, 1e6, edit rng)
  expect is_favored(search, 1)
}

test "the favor moves soon in small batches, even if a large one came before" {
  var search = better_and_same(), rng = random.new(1)
  numbers = search.hand_out(20_000, edit rng)
  left_waiting = each(0, 1, 10_000)
  report(edit search, numbers[left_waiting..])
  for batch in 0..10 {
    do_upset_batch(edit search, 10, 100.0 + F64(batch), edit rng)
  }

  expect is_favored(search, 1)
}

// These figures are exact, so that they'd show a memory that stretched for a batch that fits in it.
test "batches that just fill the memory give most tries to the variation that wins more often" {
  var search = often_and_seldom(), rng = random.new(1)
  for _ in 0..1000 { do_batch(edit search, 200, edit rng) }
  expect search.standings().map(tries_and_wins) == [(165_456, 56_070), (34_544, 1138)]
}

test "batches of one give most tries to the variation that wins more often" {
  var search = often_and_seldom(), rng = random.new(1)
  for _ in 0..200_000 { do_batch(edit search, 1, edit rng) }
  expect tries_and_wins(search.standings()[0]) == (165_463, 82_649)
}

// Each child of "crash" crashes its job, and is dealt with by `on_crash`.
fn standings_after_crashes<E>(on_crash: fn(edit Search<Rating>, Int) fails E) -> List<Standing> {
  good = Variation.mutation("good", gamble(_, _, 0.05))
  var search = filled([good, Variation.mutation("crash", same)]), rng = random.new(1)
  for _ in 0..1000 {
    for number in search.hand_out(10, edit rng) {
      if is_from(search, number, "crash") {
        on_crash(edit search, number)
      } else {
        report(edit search, [number])
      }
    }
  }

  search.standings()
}

test "a variation whose children are reported as unfit loses the favor" {
  standings = standings_after_crashes((edit search, number) => {
    search.report([Verdict { number, rating: none }])
  })

  expect tries_and_wins(standings[0]) == (8748, 448)
}

test "a variation whose children are withdrawn or left waiting keeps the favor" {
  withdraws = each(true, false)
  standings = standings_after_crashes((edit search, number) => {
    if withdraws { search.withdraw([number]) }
  })

  [good, crash] = standings else panic("there are two variations")
  expect crash.payoff.tries == 0 and crash.payoff.recent_win_rate == 1.0
  expect crash.chance > 0.8
  if withdraws {
    expect tries_and_wins(good) == (1481, 89) and crash.withdrawn == 8519
  }
}
