// Reports a million waiting children one at a time, in shuffled order, and then withdraws as many.
import random { Rng }

import elites { Axis, Grid, Rating, Search, Variation, Verdict }

const children = 1_000_000

fn next(parent: Int, edit _rng: Rng) -> Int { parent + 1 }

fn hand_out_shuffled(edit search: Search<Int>, edit rng: Rng) -> List<Int> {
  var numbers = search.hand_out(children, edit rng)
  rng.shuffle(edit numbers)
  numbers
}

fn report_all(edit search: Search<Int>, edit rng: Rng) {
  for number in hand_out_shuffled(edit search, edit rng) {
    outcomes = search.report([Verdict { number, rating: Rating { score: 1.0, traits: [0.5] } }])
    if outcomes != [:no_better] { panic("no child should beat the seed") }
  }
}

fn withdraw_all(edit search: Search<Int>, edit rng: Rng) {
  for number in hand_out_shuffled(edit search, edit rng) { search.withdraw([number]) }
}

fn check_time(job: Str, started: MonotonicTime) {
  taken = Clock.monotonic() - started
  Console.print("{job} took {taken}")
  if taken >= 10s { panic("it should take under 10 seconds") }
}

fn main() {
  grid = Grid.new([Axis.new("place", [0.0, 1.0, 2.0, 3.0])])
  var search = Search<Int>.new(grid, [Variation.mutation("next", next)]), rng = random.new(1)
  search.seed(0, _ => Rating { score: 5.0, traits: [0.5] })

  var started = Clock.monotonic()
  report_all(edit search, edit rng)
  check_time("reporting", started)

  started = Clock.monotonic()
  withdraw_all(edit search, edit rng)
  check_time("withdrawing", started)

  standing = search.standings()[0]
  if standing.payoff.tries != children or standing.withdrawn != children {
    panic("each child should be counted once")
  }

  if standing.waiting != 0 or search.waiting.count() != 0 { panic("no child should be waiting") }
}
