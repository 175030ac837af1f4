// Generic code is proved for the types and functions that it's given, so this file gives it some.
// The package's users can't import it.
import random { Rng }

import ./elites { Ancestor, Cell, Grid, Outcome, Rating, Search }

// It lets the proofs cover any rating at all, and a judge that fails.
pub port Judge {
  rate(candidate: Str) -> Rating? fails GaveUp
}

pub data GaveUp {}

pub fn seed_text(edit search: Search<Text>, candidate: Str) -> Outcome {
  search.seed(candidate, text => Judge.rate(text))
}

pub fn run_text(edit search: Search<Text>, children: Size, edit rng: Rng) {
  search.run(children, edit rng, text => Judge.rate(text))
}

pub fn merge_text(edit search: Search<Text>, coarser: Grid) { search.merge_cells(coarser) }

pub fn ancestry_of_text(search: Search<Text>, cell: Cell) -> List<Ancestor> {
  search.gallery.ancestry(cell)
}
