// Breeds from a gallery's champions, and offers it the children.

must only panic explicitly

import random { Rng }

import ./gallery { Champion, Gallery, NotAMerge, Outcome, Rating, RatingError }
import ./grid { Grid }
import ./history { Origin }
import ./payoff { Favoring, Payoff }
import ./variation { Variation }
import ./waiting { Child, Held, Refusal, Verdict, Waiting }

pub type SearchError = no_variations | repeated_variation(Text) | no_champions

pub SearchError is Shown {
  fn text(self) -> Text {
    match self {
      :no_variations => "a search needs at least one variation"
      :repeated_variation(name) => "two variations are called {name}"
      :no_champions => "there's nothing to breed from, since no seed has won a cell"
    }
  }
}

// How a variation has done, and its chance of being the next one that's tried.
pub data Standing {
  name: Text,
  payoff: Payoff,
  chance: F64,

  // These children were handed out, and aren't among its tries.
  waiting: Int = 0,
  withdrawn: Int = 0,
}

pub type Search<T: Owned> {
  pub readonly gallery: Gallery<T>,
  pub readonly waiting: Waiting<T>,
  variations: List<Variation<T>>,
  payoffs: List<Payoff>,
  favoring: Favoring,
} where payoffs.size == variations.size >= 1
  claim has_different_names(@variations)

  // A win is credited to the variation that the winner's ancestry names.
  claim every i, payoff in @payoffs { payoff.wins == @gallery.wins_by(@variations[i].name) }

  // What `seed` and `run` do with each rating is claimed in proved.stet.
  claim every pub method except [merge_cells] { @gallery.improves_on(old @gallery) }
  claim every pub method except [run, report] { identical(@payoffs, old @payoffs) }
  claim every pub method {
    identical(@variations, old @variations) and identical(@favoring, old @favoring)
  }

pub fn Search.new(
  take grid: Grid,
  take variations: List<Variation<T>>,
  favoring: Favoring = Favoring {},
) -> Search<T> fails SearchError {
  claim succeeds == (not (old variations).is_empty() and has_different_names(old variations))
  claim if succeeds {
    identical(result.gallery.grid, old grid)
      and result.gallery.champions.is_empty()
      and identical(result.variations, old variations)
      and identical(result.favoring, favoring)
      and every payoff in result.payoffs { identical(payoff, Payoff {}) }
  }

  if variations.is_empty() { fail :no_variations }
  var names = Set<Text>()
  for variation in variations {
    if not names.add(variation.name) { fail :repeated_variation(variation.name) }
  }

  payoffs = List.filled(variations.size, Payoff {})
  Search {
    gallery: Gallery.new(grid),
    waiting: Waiting.new(variations.size),
    variations,
    payoffs,
    favoring,
  }
}

// Offers a starting candidate. More can be added between runs.
pub fn Search.seed<T: Owned, E>(
  edit self,
  take candidate: T,
  rate: fn(T) -> Rating? fails E,
) -> ignorable Outcome fails E | RatingError {
  rating = rate(candidate) else return :unfit
  @gallery.offer(candidate, rating, Origin {})
}

// Breeds this many children, one at a time, and keeps those that win a cell. `rate` returns none
// for a candidate that's unfit to keep at any score. If it fails, the run stops with that failure,
// and what was found so far is kept.
pub fn Search.run<T: Owned, E>(
  edit self,
  children: Size,
  edit rng: Rng,
  rate: fn(T) -> Rating? fails E,
) fails E | RatingError | SearchError {
  if @gallery.champions.is_empty() { fail SearchError.no_champions }
  for _ in 0..children {
    chosen = payoff.pick(@payoffs, @favoring.exploration, edit rng)
    (child, origin) = breed(@gallery, @variations[chosen], edit rng)
    outcome = match rate(child) {
      some(rating) => @gallery.offer(child, rating, origin)
      none => Outcome.unfit
    }

    @payoffs[chosen].record(outcome, @favoring.memory)
  }
}

// Breeds this many children from the champions as they stand, and returns their numbers. They stay
// in `waiting`, where they can be read, until they're reported or withdrawn.
pub fn Search.hand_out(edit self, children: Size, edit rng: Rng) -> List<Int> fails SearchError {
  if @gallery.champions.is_empty() { fail :no_champions }
  var numbers = List<Int>()
  for _ in 0..children {
    chosen = payoff.pick(@payoffs, @favoring.exploration, edit rng)
    (child, origin) = breed(@gallery, @variations[chosen], edit rng)
    numbers.push(@waiting.add(child, origin, chosen))
  }

  numbers
}

// Takes ratings for waiting children, and returns their outcomes in the order listed. The ratings
// take effect in order of number, so it doesn't matter which worker finished first. If any entry is
// wrong, nothing changes.
pub fn Search.report(edit self, verdicts: [Verdict]) -> List<Outcome> fails Refusal {
  var listed = Set<Int>()
  for verdict in verdicts {
    @waiting.check_off(verdict.number, edit listed)
    rating = verdict.rating else continue
    gallery.check_rating(rating, @gallery.grid) catch error {
      fail Refusal { number: verdict.number, mistake: :bad_rating(error) }
    }
  }

  var order = List.filled_by(verdicts.size, at => at)
  order.sort_by_int(at => verdicts[at].number)
  var outcomes = List.filled(verdicts.size, Outcome.unfit)
  for at in order { outcomes[at] = @settle(verdicts[at]) }
  outcomes
}

// Judges a waiting child against the gallery as it is now, and counts the try.
fn Search.settle(edit self, verdict: Verdict) -> Outcome {
  Held { child, variation } = @waiting.release(verdict.number)
  Child { candidate, origin, .. } = take child
  outcome = match verdict.rating {
    some(rating) => @gallery.offer(candidate, rating, origin) catch _ {
      panic("a report's ratings are checked first")
    }
    none => Outcome.unfit
  }

  @payoffs[variation].record(outcome, @favoring.memory)
  outcome
}

// Drops waiting children that will never be rated. They count as no try. If any number is wrong,
// nothing changes.
pub fn Search.withdraw(edit self, numbers: [Int]) fails Refusal { @waiting.withdraw(numbers) }

// Moves to a coarser grid, where each cell keeps the best champion of the cells that it's made of.
// The search can carry on from there.
pub fn Search.merge_cells(edit self, take coarser: Grid) fails NotAMerge {
  claim succeeds == (old coarser).is_merge_of(old @gallery.grid)
  claim if fails { identical(@gallery, old @gallery) }
  claim if succeeds {
    identical(@gallery.grid, old coarser) and @gallery.keeps_best_of(old @gallery)
  }

  @gallery.merge_cells(coarser)
}

// Returns a standing for each variation, in the order that they were given.
pub fn Search.standings(self) -> List<Standing> {
  claim result.size == @variations.size
  claim every i, standing in result {
    standing.name == @variations[i].name
      and identical(standing.payoff, @payoffs[i])
      and identical(standing.chance, payoff.chances(@payoffs, @favoring.exploration)[i])
  }

  chances = payoff.chances(@payoffs, @favoring.exploration)
  List.filled_by(@variations.size, i => Standing {
    name: @variations[i].name,
    payoff: @payoffs[i],
    chance: chances[i],
    waiting: @waiting.tally(i).waiting,
    withdrawn: @waiting.tally(i).withdrawn,
  })
}

fn breed<T: Owned>(gallery: Gallery<T>, variation: Variation<T>, edit rng: Rng) -> (T, Origin) {
  require not gallery.champions.is_empty()

  // The origin is true, in that its variation makes this child from its parents, in their order.
  claim is_child(result.0, result.1, gallery, variation)

  // Each parent has a draw of its own, and no draw is thrown away.
  claim draw_parent<T>.calls.size == result.1.parents.size
  claim every i, parent in result.1.parents { draw_parent<T>.calls[i].result?.id == parent }

  first = draw_parent(gallery, edit rng)
  match variation.operator {
    :mutation(vary) => {
      origin = Origin { variation: variation.name, parents: [first.id] }
      (vary(first.candidate, edit rng), origin)
    }
    :crossover(vary) => {
      second = draw_parent(gallery, edit rng)
      origin = Origin { variation: variation.name, parents: [first.id, second.id] }
      (vary(first.candidate, second.candidate, edit rng), origin)
    }
  }
}

// Every champion is as likely a parent as any other, whatever its score, since a poor one may be
// the only way into the cells around it.
fn draw_parent<T: Owned>(gallery: Gallery<T>, edit rng: Rng) -> read Champion<T> {
  require not gallery.champions.is_empty()

  claim Rng.below.calls.size == 1
  claim before Rng.below(_, choices) { choices == gallery.champions.size }
  claim last Rng.below returned at and identical(result, gallery.champions.value_at(at))

  gallery.champions.value_at(rng.below(gallery.champions.size))
}

// The claims here and in proved.stet are written in these terms.

pub spec fn Search.tries(self) -> Int { @payoffs.sum(it => it.tries) }
pub spec fn Search.off_grid(self) -> Int { @payoffs.sum(it => it.off_grid) }
pub spec fn Search.unfit(self) -> Int { @payoffs.sum(it => it.unfit) }
pub spec fn Search.settings(self) -> Favoring { @favoring }

spec fn has_different_names<T: Owned>(variations: [Variation<T>]) -> Bool {
  every j in 0..variations.size {
    every i in 0..j { variations[i].name != variations[j].name }
  }
}

// Whether one of this search's variations makes the child from the champions that its origin names.
pub spec fn Search.can_breed(self, child: T, origin: Origin, gallery: Gallery<T>) -> Bool {
  any variation in @variations { is_child(child, origin, gallery, variation) }
}

spec fn is_child<T: Owned>(
  child: T,
  origin: Origin,
  gallery: Gallery<T>,
  variation: Variation<T>,
) -> Bool {
  origin.variation == variation.name and any _, first in gallery.champions {
    match variation.operator {
      :mutation(vary) => origin.parents == [first.id]
        and any rng: Rng { identical(child, mutated(vary, first.candidate, rng)) }
      :crossover(vary) => any _, second in gallery.champions {
        origin.parents == [first.id, second.id] and any rng: Rng {
          identical(child, crossed(vary, first.candidate, second.candidate, rng))
        }
      }
    }
  }
}

// A claim can't make a call that edits an argument, so these two edit a copy.
fn mutated<T: Owned>(vary: fn(T, edit Rng) -> T, parent: T, rng: Rng) -> T {
  var spare = copy rng
  vary(parent, edit spare)
}

fn crossed<T: Owned>(vary: fn(T, T, edit Rng) -> T, first: T, second: T, rng: Rng) -> T {
  var spare = copy rng
  vary(first, second, edit spare)
}
