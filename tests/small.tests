// A small search in which the test chooses each rating. Its axes have the edges 0, 1, 2 and 3.
import random { Rng }

import elites { Axis, Cell, Favoring, Grid, Outcome, Rating, Search, Variation, Verdict }

// Each child is a fresh random number, so that it can be told from the others.
pub fn draw(_parent: u64, edit rng: Rng) -> u64 { rng.next() }

pub fn at(score: F64, size: F64) -> Rating { Rating { score, traits: [size] } }

pub fn rated(number: Int, rating: Rating?) -> Verdict { Verdict { number, rating } }

pub fn grid_of(edges: [F64]) -> Grid { Grid.new([Axis.new("size", edges)]) }

pub fn unseeded(axes: [Str] = ["size"], favoring: Favoring = Favoring {}) -> Search<u64> {
  grid = Grid.new(axes.map(name => Axis.new(name, [0.0, 1.0, 2.0, 3.0])))
  Search<u64>.new(grid, [Variation.mutation("draw", draw)], favoring)
}

pub fn plant(edit search: Search<u64>, score: F64, traits: [F64]) -> ignorable Outcome {
  search.seed(0, _ => Rating { score, traits })
}

// Returns a search whose only champion has a score of 5 and a size of 0.5.
pub fn with_one_seed(favoring: Favoring = Favoring {}) -> Search<u64> {
  var search = unseeded(favoring: favoring)
  plant(edit search, 5.0, [0.5])
  search
}

// Returns a search with that one seed, that has handed out this many children.
pub fn with_waiting(children: Size, favoring: Favoring = Favoring {}) -> Search<u64> {
  var search = with_one_seed(favoring), rng = random.new(1)
  _ = search.hand_out(children, edit rng)
  search
}

pub fn waiting_numbers(search: Search<u64>) -> List<Int> {
  search.waiting.children().map(child => child.number)
}

// Returns each champion's cell and id, in the order of the map.
pub fn places(search: Search<u64>) -> List<(Cell, Int)> {
  search.gallery.champions.map((cell, champion) => (cell, Int(champion.id)))
}

pub fn ancestor_ids(search: Search<u64>, range: Int) -> List<Int> {
  search.gallery.ancestry([range]).map(ancestor => Int(ancestor.id))
}
