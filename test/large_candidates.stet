// Rates candidates that each hold a megabyte of weights, in batches.
import random { Rng }

import elites { Axis, Grid, Rating, Search, Variation, Verdict }

const weights = 131_072

data InArray { weights: [F64; weights] }
data InList { weights: List<F64> }

fn vary_array(parent: InArray, edit rng: Rng) -> InArray {
  var child = copy parent
  child.weights[0] = rng.float()
  child
}

fn vary_list(parent: InList, edit rng: Rng) -> InList {
  var child = copy parent
  child.weights[0] = rng.float()
  child
}

fn at(weight: F64) -> Rating { Rating { score: weight, traits: [weight] } }

// Returns each champion's id and first weight.
fn champions_of_batches<T: Owned>(
  take seed: T,
  take vary: fn(T, edit Rng) -> T,
  first_weight: fn(T) -> F64,
) -> List<(Int, F64)> {
  grid = Grid.new([Axis.even("first", 0.0, 1.0, 10)])
  var search = Search<T>.new(grid, [Variation.mutation("vary", vary)]), rng = random.new(1)
  search.seed(seed, it => at(first_weight(it)))
  for _ in 0..10 {
    numbers = search.hand_out(100, edit rng)
    search.report(numbers.map(number => {
      child = search.waiting.get(number) else panic("it was just handed out")
      Verdict { number, rating: at(first_weight(child.candidate)) }
    }))
  }

  search.gallery.champions.map((_, it) => (Int(it.id), first_weight(it.candidate)))
}

fn main() {
  started = Clock.monotonic()
  champions =
    champions_of_batches(InArray { weights: [0.0; weights] }, vary_array, it => it.weights[0])
  taken = Clock.monotonic() - started
  Console.print("ten batches of 100 took {taken}")
  if taken >= 1s { panic("they should take under a second") }

  seed = InList { weights: List.filled(weights, 0.0) }
  if champions != champions_of_batches(seed, vary_list, it => it.weights[0]) {
    panic("the champions should be the same with the weights in a list")
  }
}
