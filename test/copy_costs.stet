// Checks that no call moves a candidate about more than a few times, however many children are
// waiting and in whatever order they leave. An array is copied whenever it's moved, and a list
// isn't, so each job is timed with both. A ratio holds on a slow machine too.
import random { Rng }

import elites { Axis, Grid, Rating, Search, Variation, Verdict }

import ../tests/orders { Order }

const weights = 8192
const children = 2000

// The list is copied once for each child, when it's bred.
const most_copies = 8

type Ending = losing | winning | withdrawn

data Job { waiting: Size, order: Order, ending: Ending }

fn clone<T: Owned + Copy>(parent: T, edit _rng: Rng) -> T { parent }

fn rated(number: Int, score: F64) -> Verdict {
  Verdict { number, rating: Rating { score, traits: [F64(number % 100)] } }
}

fn time_of<T: Owned + Copy>(seed: T, job: Job) -> Duration {
  grid = Grid.new([Axis.even("place", 0.0, 100.0, 100)])
  var search = Search<T>.new(grid, [Variation.mutation("clone", clone<T>)]), rng = random.new(1)
  search.seed(seed, _ => Rating { score: 0.0, traits: [0.0] })

  started = Clock.monotonic()
  var score = 0.0
  for _ in 0..children / job.waiting {
    numbers = search.hand_out(job.waiting, edit rng)
    for number in job.order.arrange(numbers, edit rng) {
      if search.waiting.get(number) is none { panic("it was just handed out") }
      score += 1.0
      match job.ending {
        :losing => search.report([rated(number, 0.0)])
        :winning => search.report([rated(number, score)])
        :withdrawn => search.withdraw([number])
      }
    }
  }

  Clock.monotonic() - started
}

// A busy machine only ever adds time, so the least of a few is the truest.
fn least_time_of<T: Owned + Copy>(seed: T, job: Job) -> Duration {
  var least = time_of(seed, job)
  for _ in 0..4 { least = min(least, time_of(seed, job)) }
  least
}

fn main() {
  for waiting in [1, 10, 100, children] {
    for order in Order.all {
      for ending in Ending.all {
        job = Job { waiting, order, ending }
        in_array = least_time_of([0.0; weights], job)
        in_list = least_time_of(List.filled(weights, 0.0), job)
        Console.print("{job} took {in_array} with an array, and {in_list} with a list")
        if in_array > in_list * most_copies { panic("an array should be copied only a few times") }
      }
    }
  }
}
