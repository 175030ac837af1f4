// Breeds from a gallery's champions, and offers it the children.

must only panic explicitly

import random { Rng }

import ./breeding { breed, is_child }
import ./gallery { Gallery, NotAMerge, Outcome, Rating, RatingError, is_usable }
import ./grid { Grid }
import ./history { Origin }
import ./large_batches { LargeBatches, WaitStart }
import ./move_error { MoveError }
import ./payoff { Favoring, Payoff }
import ./reports { Verdict, check_report, in_order_of_number, is_acceptable, numbers_of }
import ./variation { Variation }
import ./waiting { Child, Held, Refusal, Waiting, tally_at }

pub type SearchError = no_variations | repeated_variation(Text) | no_champions

pub SearchError is Shown {
  fn text(self) -> Text {
    match self {
      :no_variations => "a search needs at least one variation"
      :repeated_variation(name) => "two variations are called {name}"
      :no_champions => "there's nothing to breed from, since no seed has won a cell"
    }
  }
}

// How a variation has done, and its chance of being the next one that's tried.
pub data Standing {
  name: Text,
  payoff: Payoff,
  chance: F64,

  // These children were handed out, and aren't among its tries.
  waiting: Int = 0,
  withdrawn: Int = 0,
}

pub type Search<T: Owned> {
  pub readonly gallery: Gallery<T>,
  pub readonly waiting: Waiting<T>,
  variations: List<Variation<T>>,
  payoffs: List<Payoff>,
  favoring: Favoring,
  large_batches: LargeBatches = LargeBatches.new(),
} where payoffs.size == variations.size >= 1
  claim has_different_names(@variations)

  // A win is credited to the variation that the winner's ancestry names.
  claim every i, payoff in @payoffs { payoff.wins == @gallery.wins_by(@variations[i].name) }

  // A waiting child's try will go to the variation that its origin names, and its parents are still
  // on record.
  claim @waiting.variation_count() == @variations.size
  claim every number: Int {
    if @waiting.held_as(number) is some(held) {
      @variations.get(held.variation) is some(variation)
        and held.child.origin.variation == variation.name
        and every parent in held.child.origin.parents { @gallery.has_had(parent) }
    }
  }

  // What `seed` and `run` do with each rating is claimed in proved.stet.
  claim every pub method except [merge_cells, move_edge] { @gallery.improves_on(old @gallery) }
  claim every pub method except [run, report] { identical(@payoffs, old @payoffs) }
  claim every pub method except [hand_out] { identical(@large_batches, old @large_batches) }
  claim every pub method except [hand_out, report, withdraw] { identical(@waiting, old @waiting) }
  claim every pub method except [seed, run, report, merge_cells, move_edge] {
    identical(@gallery, old @gallery)
  }
  claim every pub method {
    identical(@variations, old @variations) and identical(@favoring, old @favoring)
  }

pub fn Search.new(
  take grid: Grid,
  take variations: List<Variation<T>>,
  favoring: Favoring = Favoring {},
) -> Search<T> fails SearchError {
  claim succeeds == (not (old variations).is_empty() and has_different_names(old variations))
  claim if succeeds {
    identical(result.gallery.grid, old grid)
      and result.gallery.champions.is_empty()
      and result.waiting.count() == 0
      and result.waiting.handed_out() == 0
      and result.large_batches.is_empty()
      and identical(result.variations, old variations)
      and identical(result.favoring, favoring)
      and every payoff in result.payoffs { identical(payoff, Payoff {}) }
  }

  if variations.is_empty() { fail :no_variations }
  var names = Set<Text>()
  for variation in variations {
    if not names.add(variation.name) { fail :repeated_variation(variation.name) }
  }

  payoffs = List.filled(variations.size, Payoff {})
  Search {
    gallery: Gallery.new(grid),
    waiting: Waiting.new(variations.size),
    variations,
    payoffs,
    favoring,
  }
}

// Offers a starting candidate. More can be added between runs.
pub fn Search.seed<T: Owned, E>(
  edit self,
  take candidate: T,
  rate: fn(T) -> Rating? fails E,
) -> ignorable Outcome fails E | RatingError {
  rating = rate(candidate) else return :unfit
  @gallery.offer(candidate, rating, Origin {})
}

// Breeds this many children, one at a time, and keeps those that win a cell. `rate` returns none
// for a candidate that's unfit to keep at any score. If it fails, the run stops with that failure,
// and what was found so far is kept.
pub fn Search.run<T: Owned, E>(
  edit self,
  children: Size,
  edit rng: Rng,
  rate: fn(T) -> Rating? fails E,
) fails E | RatingError | SearchError {
  if @gallery.champions.is_empty() { fail SearchError.no_champions }
  for _ in 0..children {
    (chosen, child, origin) = @breed_next(edit rng)
    outcome = match rate(child) {
      some(rating) => @gallery.offer(child, rating, origin)
      none => Outcome.unfit
    }

    @payoffs[chosen].record(outcome, @favoring.memory)
  }
}

// Breeds this many children from the champions as they stand, and returns their numbers. They stay
// in `waiting`, where they can be read, until they're reported or withdrawn.
pub fn Search.hand_out(edit self, children: Size, edit rng: Rng) -> List<Int> fails SearchError {
  spec first = (old @waiting).handed_out()

  claim fails == @gallery.champions.is_empty()
  claim if fails { identical(self, old self) }
  claim @waiting.withdrawn() == (old @waiting).withdrawn()
  claim if succeeds {
    result.size == children
      and @waiting.handed_out() == first + children
      and every i, number in result { number == first + i and @waiting.has(number) }
  }

  // The children that were handed out before stay as they were, whether they're waiting or not.
  claim every number: Int {
    if number < first {
      identical(@waiting.held_as(number), (old @waiting).held_as(number))
    }
  }

  claim if succeeds and children > 0 {
    @large_batches.follows_hand_out(
      old @large_batches,
      @waiting.handed_out(),
      @waiting.count(),
      @favoring.memory,
    )
  } else {
    identical(@large_batches, old @large_batches)
  }

  // A new child's origin says how it was really made.
  claim before Waiting<T>.add(_, child, origin, variation, start) {
    (old self).variations.get(variation) is some(chosen)
      and is_child(child, origin, old @gallery, chosen)
      and start.variation_tries == (old self).payoffs[variation].tries
  }

  // Its variation is picked by the chances as they stand.
  claim before payoff.pick(payoffs, exploration, _) {
    identical(payoffs, old @payoffs) and identical(exploration, old @favoring.exploration)
  }

  if @gallery.champions.is_empty() { fail :no_champions }
  var numbers = List<Int>()
  for _ in 0..children {
    (chosen, child, origin) = @breed_next(edit rng)
    start = WaitStart { variation_tries: @payoffs[chosen].tries }
    number = @waiting.add(child, origin, chosen, start)
    @large_batches.note_hand_out(number, @waiting.count(), @favoring.memory)
    numbers.push(number)
  }

  numbers
}

// Takes ratings for waiting children, and returns their outcomes in the order listed. The ratings
// take effect in order of number, so it doesn't matter which worker finished first. If any entry is
// wrong, nothing changes.
pub fn Search.report(edit self, verdicts: [Verdict]) -> ignorable List<Outcome> fails Refusal {
  spec earlier = old self
  spec numbers = numbers_of(verdicts)

  claim succeeds == is_acceptable(verdicts, earlier.waiting, earlier.gallery.grid)
  claim if fails { identical(self, earlier) }

  // The listed children stop waiting, and each is one try.
  claim @waiting.withdrawn() == earlier.waiting.withdrawn()
  claim if succeeds {
    @waiting.is_without(earlier.waiting, numbers) and @tries() == earlier.tries() + verdicts.size
  }

  // No child that earns a cell is turned away.
  claim if succeeds {
    every verdict in verdicts { @has_match_for(verdict) }
  }

  // A new champion is one of the listed children, with the rating that it was given.
  claim @has_only_gained(earlier, verdicts)

  // Ratings take effect in order of number, and each outcome is listed where its entry was.
  claim before Search<T>.settle(_, next) {
    verdicts.any(verdict => identical(verdict, next))
      and every Search<T>.settle(_, done) returned _ { done.number < next.number }
  }

  claim if succeeds {
    result.size == verdicts.size and every i, verdict in verdicts {
      any Search<T>.settle(_, done) returned outcome {
        identical(done, verdict) and outcome == result[i]
      }
    }
  }

  check_report(verdicts, @waiting, @gallery.grid)
  order = in_order_of_number(verdicts)
  spec in_order = order.map(at => numbers[at])
  prove every number: Int { in_order.has(number) == numbers.has(number) }
  var outcomes = List.filled(verdicts.size, Outcome.unfit)
  for step, at in order {
    invariant outcomes.size == verdicts.size
    invariant @gallery.improves_on(earlier.gallery)
    invariant identical(@variations, earlier.variations) and identical(@favoring, earlier.favoring)
    invariant @waiting.is_without(earlier.waiting, in_order[..step])
    invariant @waiting.withdrawn() == earlier.waiting.withdrawn()
    invariant @has_only_gained(earlier, verdicts)
    invariant @tries() == earlier.tries() + step
    invariant every i in order[..step] { @has_match_for(verdicts[i]) }
    invariant every Search<T>.settle(_, done) returned _ { in_order[..step].has(done.number) }
    invariant every i in order[..step] {
      any Search<T>.settle(_, done) returned outcome {
        identical(done, verdicts[i]) and outcome == outcomes[i]
      }
    }

    edit listed = outcomes.get(at) else panic("sorting keeps the same positions")
    listed = @settle(verdicts[at])
  }

  outcomes
}

// Judges a waiting child against the gallery as it is now, and counts the try.
fn Search.settle(edit self, verdict: Verdict) -> Outcome {
  proved require @waiting.has(verdict.number)
  proved require if verdict.rating is some(rating) { is_usable(rating, @gallery.grid) }

  spec earlier = old self

  claim @gallery.improves_on(earlier.gallery) and @has_match_for(verdict)
  claim identical(@variations, earlier.variations) and identical(@favoring, earlier.favoring)
  claim @waiting.is_without(earlier.waiting, [verdict.number])
  claim @waiting.withdrawn() == earlier.waiting.withdrawn() and @tries() == earlier.tries() + 1

  // The child gets the outcome that it deserves. If it wins, it's recorded as it was bred.
  claim @has_only_gained(earlier, [verdict])
  claim if not result.is_win { identical(@gallery, earlier.gallery) }
  claim earlier.waiting.get(verdict.number) is some(child) and match verdict.rating {
    some(rating) =>
      @gallery.follows_offer(earlier.gallery, child.candidate, rating, child.origin, result)
    none => result == :unfit
  }

  // The try goes to the variation that bred it, and to no other.
  claim earlier.waiting.held_as(verdict.number) is some(held)
    and every i, payoff in earlier.payoffs {
      if i == held.variation {
        @payoffs[i].tries == payoff.tries + 1
      } else {
        identical(@payoffs[i], payoff)
      }
    }

  // It's counted with the memory that the rule for large batches gives.
  claim earlier.waiting.held_as(verdict.number) is some(held)
    and last Payoff.record(_, outcome, memory) returned _
    and outcome == result
    and memory == earlier.large_batches.due_memory(
      verdict.number,
      held.start,
      earlier.payoffs[held.variation],
      @favoring.memory,
    )

  Held { child, variation, start } = @waiting.release(verdict.number)
  Child { candidate, origin, .. } = take child
  outcome = match verdict.rating {
    some(rating) => @gallery.offer(candidate, rating, origin) catch _ {
      panic("a report's ratings are checked first")
    }
    none => Outcome.unfit
  }

  edit payoff = @payoffs.get(variation) else panic("a waiting child's variation is this search's")
  memory = @large_batches.memory_for(verdict.number, start, payoff, @favoring.memory)
  payoff.record(outcome, memory)
  outcome
}

// Drops waiting children that will never be rated, for a reason such as a lost machine. They count
// as no try, so one that crashes or hangs its own job should be reported as unfit instead. If any
// number is wrong, nothing changes.
pub fn Search.withdraw(edit self, numbers: [Int]) fails Refusal {
  spec earlier = old @waiting

  claim succeeds == earlier.can_release(numbers)
  claim if fails { identical(self, old self) }
  claim if succeeds {
    @waiting.is_without(earlier, numbers)
      and @waiting.withdrawn() == earlier.withdrawn() + numbers.size
  }

  @waiting.withdraw(numbers)
}

// Moves to a coarser grid, where each cell keeps the best champion of the cells that it's made of.
// The search can carry on from there.
pub fn Search.merge_cells(edit self, take coarser: Grid) fails NotAMerge {
  claim succeeds == (old coarser).is_merge_of(old @gallery.grid)
  claim if fails { identical(@gallery, old @gallery) }
  claim if succeeds {
    identical(@gallery.grid, old coarser) and @gallery.keeps_best_of(old @gallery)
  }

  @gallery.merge_cells(coarser)
}

// Moves one edge of an axis, counting from 0. A champion that the edge passes goes to the cell that
// its traits now select. No champion is ever lost, so a move is refused if it would leave one off
// the grid, or two in one cell. A refused move changes nothing.
pub fn Search.move_edge(edit self, axis: Str, position: Int, value: F64) fails MoveError {
  spec earlier = old @gallery

  // A move that keeps the edges rising is refused only if a champion would have no cell of its own.
  claim if not earlier.grid.can_move(axis, position, value) { fails }
  claim every moved: Grid {
    if earlier.grid.can_move(axis, position, value)
        and moved.is_move_of(earlier.grid, axis, position, value) {
      succeeds == earlier.fits_on(moved)
    }
  }

  claim if fails { identical(self, old self) }
  claim if succeeds {
    @gallery.grid.is_move_of(earlier.grid, axis, position, value)
  }

  // Whatever is asked for, no champion is lost and no record changes.
  claim @gallery.has_champions_of(earlier)
  claim never panics

  @gallery.move_to(@gallery.grid.with_edge(axis, position, value))
}

// Returns a standing for each variation, in the order that they were given.
pub fn Search.standings(self) -> List<Standing> {
  claim result.size == @variations.size
  claim every i, standing in result {
    standing.name == @variations[i].name
      and identical(standing.payoff, @payoffs[i])
      and standing.waiting == @waiting.count_of(i)
      and standing.withdrawn == @waiting.tallies[i].withdrawn
      and identical(standing.chance, payoff.chances(@payoffs, @favoring.exploration)[i])
  }

  chances = payoff.chances(@payoffs, @favoring.exploration)
  List.filled_by(@variations.size, i => Standing {
    name: @variations[i].name,
    payoff: @payoffs[i],
    chance: chances[i],
    waiting: tally_at(@waiting.tallies, i).waiting,
    withdrawn: tally_at(@waiting.tallies, i).withdrawn,
  })
}

// Picks a variation by the chances as they stand, and returns its position and a child of it.
inline fn Search.breed_next(self, edit rng: Rng) -> (Int, T, Origin) {
  chosen = payoff.pick(@payoffs, @favoring.exploration, edit rng)
  (child, origin) = breed(@gallery, @variations[chosen], edit rng)
  (chosen, child, origin)
}

// The claims here and in proved.stet are written in these terms.

pub spec fn Search.tries(self) -> Int { @payoffs.sum(it => it.tries) }
pub spec fn Search.off_grid(self) -> Int { @payoffs.sum(it => it.off_grid) }
pub spec fn Search.unfit(self) -> Int { @payoffs.sum(it => it.unfit) }
pub spec fn Search.settings(self) -> Favoring { @favoring }

spec fn Search.has_match_for(self, verdict: Verdict) -> Bool {
  if verdict.rating is some(rating) { @gallery.has_match_for(rating) }
}

spec fn Search.has_only_gained(self, earlier: Search<T>, verdicts: [Verdict]) -> Bool {
  every cell, champion in @gallery.champions {
    identical(earlier.gallery.champions.get(cell), some(champion)) or any verdict in verdicts {
      verdict.rating is some(rating)
        and earlier.waiting.get(verdict.number) is some(child)
        and champion.is_of(child.candidate, rating)
    }
  }
}

spec fn has_different_names<T: Owned>(variations: [Variation<T>]) -> Bool {
  every j in 0..variations.size {
    every i in 0..j { variations[i].name != variations[j].name }
  }
}

// Whether one of this search's variations makes the child from the champions that its origin names.
pub spec fn Search.can_breed(self, child: T, origin: Origin, gallery: Gallery<T>) -> Bool {
  any variation in @variations { is_child(child, origin, gallery, variation) }
}
