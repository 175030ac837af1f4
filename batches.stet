// Hands a search's children out, and settles each one when it's reported or withdrawn.

part of search

// Breeds this many children from the champions as they stand, and returns their numbers. They stay
// in `waiting`, where they can be read, until they're reported or withdrawn.
pub fn Search.hand_out(edit self, children: Size, edit rng: Rng) -> List<Int> fails SearchError {
  spec first = (old @waiting).handed_out()

  claim fails == @gallery.champions.is_empty()
  claim if fails { identical(self, old self) }
  claim @waiting.withdrawn() == (old @waiting).withdrawn()
  claim if succeeds {
    result.size == children
      and @waiting.handed_out() == first + children
      and every i, number in result { number == first + i and @waiting.has(number) }
  }

  // The children that were handed out before stay as they were, whether they're waiting or not.
  claim every number: Int {
    if number < first {
      identical(@waiting.held_as(number), (old @waiting).held_as(number))
    }
  }

  claim if succeeds and children > 0 {
    @large_batches.follows_hand_out(
      old @large_batches,
      @waiting.handed_out(),
      @waiting.count(),
      @favoring.memory,
    )
  } else {
    identical(@large_batches, old @large_batches)
  }

  // A new child's origin says how it was really made.
  claim before Waiting<T>.add(_, child, origin, variation, start) {
    (old self).variations.get(variation) is some(chosen)
      and is_child(child, origin, old @gallery, chosen)
      and start.variation_tries == (old self).payoffs[variation].tries
  }

  // Its variation is picked by the chances as they stand.
  claim before payoff.pick(payoffs, exploration, _) {
    identical(payoffs, old @payoffs) and identical(exploration, old @favoring.exploration)
  }

  if @gallery.champions.is_empty() { fail :no_champions }
  var numbers = List<Int>()
  for _ in 0..children {
    (chosen, child, origin) = @breed_next(edit rng)
    start = WaitStart { variation_tries: @payoffs[chosen].tries }
    number = @waiting.add(child, origin, chosen, start)
    @large_batches.note_hand_out(number, @waiting.count(), @favoring.memory)
    numbers.push(number)
  }

  numbers
}

// Takes ratings for waiting children, and returns their outcomes in the order listed. The ratings
// take effect in order of number, so it doesn't matter which worker finished first. If any entry is
// wrong, nothing changes.
pub fn Search.report(edit self, verdicts: [Verdict]) -> ignorable List<Outcome> fails Refusal {
  spec earlier = old self
  spec numbers = numbers_of(verdicts)

  claim succeeds == is_acceptable(verdicts, earlier.waiting, earlier.gallery.grid)
  claim if fails { identical(self, earlier) } else { @has_settled(earlier, verdicts, numbers) }

  // Ratings take effect in order of number, and each outcome is listed where its entry was.
  claim before Search<T>.settle(_, next) { is_next<T>(next, verdicts) }
  claim if succeeds {
    result.size == verdicts.size
      and every i, verdict in verdicts { was_settled<T>(verdict, result[i]) }
  }

  check_report(verdicts, @waiting, @gallery.grid)
  order = in_order_of_number(verdicts)
  spec in_order = order.map(at => numbers[at])
  prove every number: Int { in_order.has(number) == numbers.has(number) }
  var outcomes = List.filled(verdicts.size, Outcome.unfit)
  for step, at in order {
    invariant outcomes.size == verdicts.size and @has_settled(earlier, verdicts, in_order[..step])
    invariant every Search<T>.settle(_, done) returned _ { in_order[..step].has(done.number) }
    invariant every i in order[..step] { was_settled<T>(verdicts[i], outcomes[i]) }

    edit outcome = outcomes.get(at) else panic("sorting keeps the same positions")
    outcome = @settle(verdicts[at])
  }

  outcomes
}

// Judges a waiting child against the gallery as it is now, and counts the try.
fn Search.settle(edit self, verdict: Verdict) -> Outcome {
  proved require @waiting.has(verdict.number)
  proved require if verdict.rating is some(rating) { is_usable(rating, @gallery.grid) }

  spec earlier = old self

  claim @has_settled(earlier, [verdict], [verdict.number])

  // The child gets the outcome that it deserves. If it wins, it's recorded as it was bred.
  claim if not result.is_win { identical(@gallery, earlier.gallery) }
  claim earlier.waiting.get(verdict.number) is some(child) and match verdict.rating {
    some(rating) =>
      @gallery.follows_offer(earlier.gallery, child.candidate, rating, child.origin, result)
    none => result == :unfit
  }

  // The try goes to the variation that bred it, and to no other.
  claim earlier.waiting.held_as(verdict.number) is some(held)
    and every i, payoff in earlier.payoffs {
      if i == held.variation {
        @payoffs[i].tries == payoff.tries + 1
      } else {
        identical(@payoffs[i], payoff)
      }
    }

  // It's counted with the memory that the rule for large batches gives.
  claim earlier.waiting.held_as(verdict.number) is some(held)
    and last Payoff.record(_, outcome, memory) returned _
    and outcome == result
    and memory == earlier.large_batches.due_memory(
      verdict.number,
      held.start,
      earlier.payoffs[held.variation],
      @favoring.memory,
    )

  Held { child, variation, start } = @waiting.release(verdict.number)
  Child { candidate, origin, .. } = take child
  outcome = match verdict.rating {
    some(rating) => @gallery.offer(candidate, rating, origin) catch _ {
      panic("a report's ratings are checked first")
    }
    none => Outcome.unfit
  }

  edit payoff = @payoffs.get(variation) else panic("a waiting child's variation is this search's")
  memory = @large_batches.memory_for(verdict.number, start, payoff, @favoring.memory)
  payoff.record(outcome, memory)
  outcome
}

// Drops waiting children that will never be rated, for a reason such as a lost machine. They count
// as no try, so one that crashes or hangs its own job should be reported as unfit instead. If any
// number is wrong, nothing changes.
pub fn Search.withdraw(edit self, numbers: [Int]) fails Refusal {
  spec earlier = old @waiting

  claim succeeds == earlier.can_release(numbers)
  claim if fails { identical(self, old self) }
  claim if succeeds {
    @waiting.is_without(earlier, numbers)
      and @waiting.withdrawn() == earlier.withdrawn() + numbers.size
  }

  @waiting.withdraw(numbers)
}

// The claims are written in these terms.

// Whether the entries with these numbers have taken effect since the earlier search. Their
// children have stopped waiting, each is one try, and the gallery has gained just what they earned.
spec fn Search.has_settled(self, earlier: Search<T>, verdicts: [Verdict], numbers: [Int]) -> Bool {
  @waiting.is_without(earlier.waiting, numbers)
    and @waiting.withdrawn() == earlier.waiting.withdrawn()
    and @tries() == earlier.tries() + numbers.size
    and identical(@variations, earlier.variations)
    and identical(@favoring, earlier.favoring)
    and @gallery.improves_on(earlier.gallery)
    and @has_only_gained(earlier, verdicts)
    and every verdict in verdicts {
      if numbers.has(verdict.number) { @has_match_for(verdict) }
    }
}

// Whether an entry is one of a report's, with a higher number than any that's been settled.
spec fn is_next<T: Owned>(next: Verdict, verdicts: [Verdict]) -> Bool {
  verdicts.any(verdict => identical(verdict, next))
    and every Search<T>.settle(_, done) returned _ { done.number < next.number }
}

spec fn was_settled<T: Owned>(verdict: Verdict, outcome: Outcome) -> Bool {
  any Search<T>.settle(_, done) returned given { identical(done, verdict) and given == outcome }
}

// Whether the entry's child has nothing to gain, so that it can't have been wrongly turned away.
spec fn Search.has_match_for(self, verdict: Verdict) -> Bool {
  if verdict.rating is some(rating) { @gallery.has_match_for(rating) }
}

// Whether each new champion is one of these children, with the rating that it was given.
spec fn Search.has_only_gained(self, earlier: Search<T>, verdicts: [Verdict]) -> Bool {
  every cell, champion in @gallery.champions {
    identical(earlier.gallery.champions.get(cell), some(champion)) or any verdict in verdicts {
      verdict.rating is some(rating)
        and earlier.waiting.get(verdict.number) is some(child)
        and champion.is_of(child.candidate, rating)
    }
  }
}
