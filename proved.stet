// Generic code is proved for the types and functions that it's given, so this file gives it some.
// A claim can't name the calls of a `rate` parameter, so those about what `seed` and `run` do with
// its answers are here too. The package's users can't import this file.
import random { Rng }

import ./elites {
  Ancestor, Cell, Champion, Favoring, Gallery, Grid, Origin, Outcome, Rating, Search, Standing,
  Variation, Verdict,
}
import ./gallery { coverage_never_shrinks, is_usable }
import ./payoff { Payoff }

// It lets the proofs cover any rating at all, and a judge that fails.
pub port Judge {
  rate(candidate: Str) -> Rating? fails GaveUp
}

pub data GaveUp {}

pub fn seed_text(edit search: Search<Text>, candidate: Str) -> Outcome {
  spec earlier = old search.gallery

  claim Judge.rate.calls.size == 1
  claim before Judge.rate(text) { text == candidate }
  claim fails == has_bad_answer(earlier.grid)
  claim if fails or not result.is_win { identical(search, old search) }
  claim if succeeds {
    every Judge.rate(_) returned answer {
      match answer {
        some(rating) => search.gallery.follows_offer(earlier, candidate, rating, Origin {}, result)
        none => result == :unfit
      }
    }
  }

  claim has_lost_nothing(search.gallery)

  search.seed(candidate, text => Judge.rate(text))
}

pub fn run_text(edit search: Search<Text>, children: Size, edit rng: Rng) {
  spec earlier = old search.gallery

  claim if succeeds { Judge.rate.calls.size == children }
  claim fails == (earlier.champions.is_empty() or has_bad_answer(earlier.grid))
  claim before Judge.rate(_) { not has_bad_answer(earlier.grid) }

  // This holds even if the run fails partway.
  claim has_lost_nothing(search.gallery)

  // A new champion is one of the children, with the rating that it was given.
  claim every cell, champion in search.gallery.champions {
    identical(earlier.champions.get(cell), some(champion))
      or any Judge.rate(child) returned answer {
        answer is some(rating) and champion.is_of(child, rating)
      }
  }

  // The origin that's recorded for a child says how it was really made.
  claim before Gallery<Text>.offer(gallery, child, _, origin) {
    (old search).can_breed(child, origin, gallery)
  }

  // Each child is counted once, as what became of it, and with the settings that the search was
  // given.
  spec favoring = (old search).settings()

  claim if succeeds { search.tries() == (old search).tries() + children }
  claim if succeeds {
    Payoff.record.calls.size == children and payoff.pick.calls.size == children
  }

  claim search.off_grid()
    == (old search).off_grid() + Payoff.record(outcome: Outcome.off_grid).calls.size
  claim search.unfit() == (old search).unfit() + Payoff.record(outcome: Outcome.unfit).calls.size
  claim before Payoff.record(_, outcome, memory) {
    memory == favoring.memory and last Judge.rate returned answer and match answer {
      some(_) => last Gallery<Text>.offer returned offered and outcome == offered
      none => outcome == :unfit
    }
  }

  claim before payoff.pick(_, exploration, _) { identical(exploration, favoring.exploration) }

  search.run(children, edit rng, text => Judge.rate(text))
}

pub fn hand_out_text(edit search: Search<Text>, children: Size, edit rng: Rng) -> List<Int> {
  search.hand_out(children, edit rng)
}

pub fn report_text(edit search: Search<Text>, verdicts: [Verdict]) -> List<Outcome> {
  search.report(verdicts)
}

pub fn withdraw_text(edit search: Search<Text>, numbers: [Int]) { search.withdraw(numbers) }

pub fn merge_text(edit search: Search<Text>, coarser: Grid) { search.merge_cells(coarser) }

pub fn move_edge_text(edit search: Search<Text>, axis: Str, position: Int, value: F64) {
  search.move_edge(axis, position, value)
}

pub fn ancestry_of_text(search: Search<Text>, cell: Cell) -> List<Ancestor> {
  search.gallery.ancestry(cell)
}

pub fn best_text(search: Search<Text>) -> read Champion<Text>? { search.gallery.best() }

pub fn champion_for_text(search: Search<Text>, traits: [F64]) -> read Champion<Text>? {
  search.gallery.champion_for(traits)
}

pub fn standings_of_text(search: Search<Text>) -> List<Standing> { search.standings() }

pub fn new_text(grid: Grid, variations: List<Variation<Text>>, favoring: Favoring) -> Search<Text> {
  Search<Text>.new(grid, variations, favoring)
}

pub proof fn coverage_of_text(later: Gallery<Text>, earlier: Gallery<Text>) {
  require later.improves_on(earlier)

  claim later.coverage() >= earlier.coverage()

  coverage_never_shrinks(later, earlier)
}

// The claims are written in these terms.

// Whether the judge has failed, or given a rating with a NaN or the wrong number of traits.
spec fn has_bad_answer(grid: Grid) -> Bool {
  Judge.rate failed _
    or any Judge.rate(_) returned answer { answer is some(rating) and not is_usable(rating, grid) }
}

// Whether none of the candidates that have been rated would fill an empty cell or beat a champion.
spec fn has_lost_nothing(gallery: Gallery<Text>) -> Bool {
  every Judge.rate(_) returned answer {
    if answer is some(rating) and is_usable(rating, gallery.grid) { gallery.has_match_for(rating) }
  }
}
