// A search, with its seeds, runs, merges, moves and standings. The calls that hand children out to
// be rated later are in batches.stet.

must only panic explicitly

part batches

import random { Rng }

import ./breeding { breed, is_child }
import ./gallery { Gallery, NotAMerge, Outcome, Rating, RatingError, is_usable }
import ./grid { Grid }
import ./history { Origin }
import ./large_batches { LargeBatches, WaitStart }
import ./move_error { MoveError }
import ./payoff { Favoring, Payoff }
import ./reports { Verdict, check_report, in_order_of_number, is_acceptable, numbers_of }
import ./variation { Variation }
import ./waiting { Child, Held, Refusal, Waiting, tally_at }

pub type SearchError = no_variations | repeated_variation(Text) | no_champions

pub SearchError is Shown {
  fn text(self) -> Text {
    match self {
      :no_variations => "a search needs at least one variation"
      :repeated_variation(name) => "two variations are called {name}"
      :no_champions => "there's nothing to breed from, since no seed has won a cell"
    }
  }
}

// How a variation has done, and its chance of being the next one that's tried.
pub data Standing {
  name: Text,
  payoff: Payoff,
  chance: F64,

  // These children were handed out, and aren't among its tries.
  waiting: Int = 0,
  withdrawn: Int = 0,
}

pub type Search<T: Owned> {
  pub readonly gallery: Gallery<T>,
  pub readonly waiting: Waiting<T>,
  variations: List<Variation<T>>,
  payoffs: List<Payoff>,
  favoring: Favoring,
  large_batches: LargeBatches = LargeBatches.new(),
} where payoffs.size == variations.size >= 1
  claim has_different_names(@variations)

  // A win is credited to the variation that the winner's ancestry names.
  claim every i, payoff in @payoffs { payoff.wins == @gallery.wins_by(@variations[i].name) }

  // A waiting child's try will go to the variation that its origin names, and its parents are still
  // on record.
  claim @waiting.variation_count() == @variations.size
  claim every number: Int {
    if @waiting.held_as(number) is some(held) {
      @variations.get(held.variation) is some(variation)
        and held.child.origin.variation == variation.name
        and every parent in held.child.origin.parents { @gallery.has_had(parent) }
    }
  }

  // What `seed` and `run` do with each rating is claimed in proved.stet.
  claim every pub method except [merge_cells, move_edge] { @gallery.improves_on(old @gallery) }
  claim every pub method except [run, report] { identical(@payoffs, old @payoffs) }
  claim every pub method except [hand_out] { identical(@large_batches, old @large_batches) }
  claim every pub method except [hand_out, report, withdraw] { identical(@waiting, old @waiting) }
  claim every pub method except [seed, run, report, merge_cells, move_edge] {
    identical(@gallery, old @gallery)
  }
  claim every pub method {
    identical(@variations, old @variations) and identical(@favoring, old @favoring)
  }

pub fn Search.new(
  take grid: Grid,
  take variations: List<Variation<T>>,
  favoring: Favoring = Favoring {},
) -> Search<T> fails SearchError {
  claim succeeds == (not (old variations).is_empty() and has_different_names(old variations))
  claim if succeeds {
    identical(result.gallery.grid, old grid)
      and result.gallery.champions.is_empty()
      and result.waiting.count() == 0
      and result.waiting.handed_out() == 0
      and result.large_batches.is_empty()
      and identical(result.variations, old variations)
      and identical(result.favoring, favoring)
      and every payoff in result.payoffs { identical(payoff, Payoff {}) }
  }

  if variations.is_empty() { fail :no_variations }
  var names = Set<Text>()
  for variation in variations {
    if not names.add(variation.name) { fail :repeated_variation(variation.name) }
  }

  payoffs = List.filled(variations.size, Payoff {})
  Search {
    gallery: Gallery.new(grid),
    waiting: Waiting.new(variations.size),
    variations,
    payoffs,
    favoring,
  }
}

// Offers a starting candidate. More can be added between runs.
pub fn Search.seed<T: Owned, E>(
  edit self,
  take candidate: T,
  rate: fn(T) -> Rating? fails E,
) -> ignorable Outcome fails E | RatingError {
  rating = rate(candidate) else return :unfit
  @gallery.offer(candidate, rating, Origin {})
}

// Breeds this many children, one at a time, and keeps those that win a cell. `rate` returns none
// for a candidate that's unfit to keep at any score. If it fails, the run stops with that failure,
// and what was found so far is kept.
pub fn Search.run<T: Owned, E>(
  edit self,
  children: Size,
  edit rng: Rng,
  rate: fn(T) -> Rating? fails E,
) fails E | RatingError | SearchError {
  if @gallery.champions.is_empty() { fail SearchError.no_champions }
  for _ in 0..children {
    (chosen, child, origin) = @breed_next(edit rng)
    outcome = match rate(child) {
      some(rating) => @gallery.offer(child, rating, origin)
      none => Outcome.unfit
    }

    @payoffs[chosen].record(outcome, @favoring.memory)
  }
}

// Picks a variation by the chances as they stand, and returns its position and a child of it.
inline fn Search.breed_next(self, edit rng: Rng) -> (Int, T, Origin) {
  chosen = payoff.pick(@payoffs, @favoring.exploration, edit rng)
  (child, origin) = breed(@gallery, @variations[chosen], edit rng)
  (chosen, child, origin)
}

// Moves to a coarser grid, where each cell keeps the best champion of the cells that it's made of.
// The search can carry on from there.
pub fn Search.merge_cells(edit self, take coarser: Grid) fails NotAMerge {
  claim succeeds == (old coarser).is_merge_of(old @gallery.grid)
  claim if fails { identical(@gallery, old @gallery) }
  claim if succeeds {
    identical(@gallery.grid, old coarser) and @gallery.keeps_best_of(old @gallery)
  }

  @gallery.merge_cells(coarser)
}

// Moves one edge of an axis, counting from 0. A champion that the edge passes goes to the cell that
// its traits now select. No champion is ever lost, so a move is refused if it would leave one off
// the grid, or two in one cell. A refused move changes nothing.
pub fn Search.move_edge(edit self, axis: Str, position: Int, value: F64) fails MoveError {
  spec earlier = old @gallery

  // A move that keeps the edges rising is refused only if a champion would have no cell of its own.
  claim if not earlier.grid.can_move(axis, position, value) { fails }
  claim every moved: Grid {
    if earlier.grid.can_move(axis, position, value)
        and moved.is_move_of(earlier.grid, axis, position, value) {
      succeeds == earlier.fits_on(moved)
    }
  }

  claim if fails { identical(self, old self) }
  claim if succeeds {
    @gallery.grid.is_move_of(earlier.grid, axis, position, value)
  }

  // Whatever is asked for, no champion is lost and no record changes.
  claim @gallery.has_champions_of(earlier)
  claim never panics

  @gallery.move_to(@gallery.grid.with_edge(axis, position, value))
}

// Returns a standing for each variation, in the order that they were given.
pub fn Search.standings(self) -> List<Standing> {
  claim result.size == @variations.size
  claim every i, standing in result {
    standing.name == @variations[i].name
      and identical(standing.payoff, @payoffs[i])
      and standing.waiting == @waiting.count_of(i)
      and standing.withdrawn == @waiting.tallies[i].withdrawn
      and identical(standing.chance, payoff.chances(@payoffs, @favoring.exploration)[i])
  }

  chances = payoff.chances(@payoffs, @favoring.exploration)
  List.filled_by(@variations.size, i => Standing {
    name: @variations[i].name,
    payoff: @payoffs[i],
    chance: chances[i],
    waiting: tally_at(@waiting.tallies, i).waiting,
    withdrawn: tally_at(@waiting.tallies, i).withdrawn,
  })
}

// The claims here and in proved.stet are written in these terms.

pub spec fn Search.tries(self) -> Int { @payoffs.sum(it => it.tries) }
pub spec fn Search.off_grid(self) -> Int { @payoffs.sum(it => it.off_grid) }
pub spec fn Search.unfit(self) -> Int { @payoffs.sum(it => it.unfit) }
pub spec fn Search.settings(self) -> Favoring { @favoring }

spec fn has_different_names<T: Owned>(variations: [Variation<T>]) -> Bool {
  every j in 0..variations.size {
    every i in 0..j { variations[i].name != variations[j].name }
  }
}

// Whether one of this search's variations makes the child from the champions that its origin names.
pub spec fn Search.can_breed(self, child: T, origin: Origin, gallery: Gallery<T>) -> Bool {
  any variation in @variations { is_child(child, origin, gallery, variation) }
}
