// A small problem whose best answers are known. A candidate is a byte, its trait is how many of its
// bits are set, and its score is its value.
import random { Rng }

import elites { Axis, Grid, Rating, Search, Variation }

pub fn rate(byte: u8) -> Rating {
  Rating { score: F64(byte), traits: [F64(byte.count_ones())] }
}

pub fn flip(byte: u8, edit rng: Rng) -> u8 { byte ^ (u8(1) << rng.below(8)) }

pub fn splice(high: u8, low: u8, edit _rng: Rng) -> u8 { (high & 0xf0) | (low & 0x0f) }

// With nine ranges, each count of bits has a cell to itself.
pub fn grid_of(ranges: Size) -> Grid { Grid.new([Axis.even("ones", 0.0, 9.0, ranges)]) }

// Returns a search whose only champion is 0.
pub fn seeded_search() -> Search<u8> {
  variations = [Variation.mutation("flip", flip), Variation.crossover("splice", splice)]
  var search = Search<u8>.new(grid_of(9), variations)
  search.seed(0, rate)
  search
}

pub fn champions_in_order(search: Search<u8>) -> List<u8> {
  search.gallery.champions.map((_, champion) => champion.candidate).sorted()
}
