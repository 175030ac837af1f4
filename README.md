# elites: the best of every kind

A Stet package that searches for a whole map of good and varied solutions. You give it starting
candidates, ways to vary them, a score, random numbers and some measurable traits. It keeps one
champion for each combination of trait ranges, breeds from the champions, and favors the variations
that have been paying off. The method is known as MAP-Elites.

Add it to a program with `stet add PATH/TO/THIS/FOLDER local/elites`. This one looks for the open
box that holds the most for its cardboard, at each height and shape:

```stet
import random { Rng }

import local/elites { Axis, Grid, Rating, Search, Variation }

data Carton { width: F64, depth: F64, height: F64 }

// A higher score is better. There's one trait for each axis, and none means "never keep this".
fn rate(carton: Carton) -> Rating? {
  Carton { width, depth, height } = carton
  cardboard = width * depth + 2.0 * height * (width + depth)
  if width <= 0.0 or depth <= 0.0 or cardboard > 1000.0 { return none }
  Rating { score: width * depth * height, traits: [height, depth / width] }
}

fn stretch(parent: Carton, edit rng: Rng) -> Carton {
  Carton {
    width: parent.width + rng.normal(),
    depth: parent.depth + rng.normal(),
    height: parent.height + rng.normal(),
  }
}

fn mix(base: Carton, sides: Carton, edit _rng: Rng) -> Carton {
  Carton { ..base, height: sides.height }
}

fn main() {
  grid = Grid.new([Axis.even("height", 0.0, 15.0, 3), Axis.new("squareness", [0.0, 0.5, 1.0])])
  variations = [Variation.mutation("stretch", stretch), Variation.crossover("mix", mix)]
  var search = Search<Carton>.new(grid, variations), rng = random.new(1)
  search.seed(Carton { width: 10.0, depth: 5.0, height: 5.0 }, rate)
  search.run(20_000, edit rng, rate)

  Console.print("coverage: {search.gallery.coverage()}")
  for cell, champion in search.gallery.champions {
    ancestors = search.gallery.ancestry(cell).size - 1
    Console.print("{cell} holds {champion.score.round()}, after {ancestors} ancestors")
  }

  // This merges the three ranges of height into one.
  search.merge_cells(Grid.new([Axis.even("height", 0.0, 15.0, 1), grid.axes[1]]))
  Console.print("{search.gallery.champions.size} champions are left")
}
```

demo/ breeds a gallery of mazes and draws them in the terminal. Build it with
`stet build demo/main.stet -o tmp/demo`, and run `tmp/demo`, or `tmp/demo 7` for another seed.

## The calls

| Call | What it does |
|-|-|
| `Axis.new(name, edges)`, `Axis.even(name, low, high, ranges)` | Cut a trait into ranges. Each includes its lower edge, and the last includes its upper edge too. `Axis.new` takes infinite edges, for open ends. |
| `Grid.new(axes)` | Has a cell for each combination of ranges. A cell is a list with one range's position for each axis, and `grid.cell_of(traits)` finds it. |
| `Variation.mutation(name, f)`, `Variation.crossover(name, f)` | Make a child from one champion or two. `f` is a named function, which may have stored arguments, as in `nudge(_, _, 0.1)`. |
| `Search<T>.new(grid, variations, favoring)` | Starts an empty search. `favoring` is optional. |
| `search.seed(candidate, rate)` | Offers a starting candidate, and returns `:discovered`, `:improved`, `:no_better`, `:off_grid` or `:unfit`. |
| `search.run(children, edit rng, rate)` | Breeds that many children. Call it again to carry on, with a `rate` that scores in the same way. `rate` may be a closure that uses ports. If it fails, the run stops and keeps what it found. |
| `search.merge_cells(coarser)` | Moves to a grid with the same axes and ends, and some of the same edges. |
| `search.standings()` | Gives each variation's tries, wins, off-grid and unfit children, and chance of being tried next. |
| `search.gallery.champions` | Is the map, from each filled cell to its champion's `id`, `candidate`, `score` and `traits`. |
| `search.gallery.coverage()` | Returns the share of the cells that are filled, from 0 to 1. |
| `search.gallery.best()`, `.champion_for(traits)` | Return the top champion, or the one in the cell that those traits select. |
| `search.gallery.ancestry(cell)` | Lists a champion's ancestors, oldest first, and then the champion. Each has its `id`, `score`, `traits` and `origin`, which names its variation and parents. |

A variation pays off when its child wins a cell. By default, a fifth of the tries are spread evenly,
and the rest go by each variation's win rate over about its last 200 tries. To change those, pass
`Favoring { exploration: 0.5, memory: 1000 }`.

Only champions breed, so a cell is reached only if one variation can get there from another cell's
champion. If coverage stalls, use narrower ranges or bolder variations, and merge cells afterward.

Empty cells take no memory. Each win adds a small record for ancestries, which is never dropped.
Three million children on a grid of a million cells took about 2.5 seconds and 480 MB
(test/large.stet).

## What's proved

- Each champion's traits are within its cell's ranges, and no other cell's.
- Seeding and running never empty a cell, and replace a champion only with a strictly higher score.
  That holds even if they fail partway.
- A rated candidate that's offered to the map takes its cell if that's empty or has a lower score,
  and changes no other cell. That `seed` and `run` offer each one, with its own rating, is only
  tested.
- After a merge, every champion is one of the old ones, and each old champion's traits select a cell
  whose champion is at least as good. A merge splits no cell and drops none, and one that's refused
  leaves the map as it was.
- An ancestry has the champion and all of its recorded ancestors, once each and oldest first, and
  nobody else. A record never changes. That the recorded parents and variation are the ones that
  made the child is only tested.

The package is generic, and these proofs are checked with candidates of Text, for any variations
and any ratings.

These are only tested: favoring the variations that pay off, the figures from `coverage` and
`standings`, `best` and `champion_for`, where `Axis.even` puts its edges, that a coarser grid isn't
wrongly refused for a merge, and that a search finds good answers.
