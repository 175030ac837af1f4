// Runs a long search on a grid of a million cells, moves its edges, merges it and reads
// ancestries from it.
import random { Rng }

import elites { Axis, Grid, Rating, Search, Variation }

data Point { x: F64, y: F64, height: F64 }

fn rate(point: Point) -> Rating { Rating { score: point.height, traits: [point.x, point.y] } }

fn nudge(point: Point, edit rng: Rng) -> Point {
  Point {
    x: point.x + 0.05 * rng.normal(),
    y: point.y + 0.05 * rng.normal(),
    height: point.height + rng.normal(),
  }
}

fn grid_of(ranges: Size) -> Grid {
  Grid.new([Axis.even("x", 0.0, 1.0, ranges), Axis.even("y", 0.0, 1.0, ranges)])
}

fn main() {
  var search = Search<Point>.new(grid_of(1000), [Variation.mutation("nudge", nudge)])
  var rng = random.new(1)
  search.seed(Point { x: 0.5, y: 0.5, height: 0.0 }, rate)
  search.run(3_000_000, edit rng, rate)
  if search.gallery.coverage() < 0.8 { panic("most of the cells should have been filled") }

  champions = search.gallery.champions.size
  search.move_edge("y", 1000, 2.0)
  search.move_edge("y", 1000, 1.0)
  if search.gallery.champions.size != champions { panic("a move should lose no champion") }

  best_id = search.gallery.best()?.id
  search.merge_cells(grid_of(100))
  if search.gallery.champions.size != 10_000 { panic("every merged cell should have a champion") }
  if search.gallery.best()?.id != best_id { panic("the best champion should survive a merge") }

  for cell, champion in search.gallery.champions {
    ancestry = search.gallery.ancestry(cell)
    if ancestry.first()?.id != 0 or ancestry.last()?.id != champion.id {
      panic("an ancestry should lead from the seed to its champion")
    }
  }
}
