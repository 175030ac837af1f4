// Breeds a gallery of mazes, from sparse to dense and from lopsided to symmetric, with the longest
// way out that it can find for each kind. Its one argument is an optional seed.
import random

import elites { Axis, Gallery, Grid, Search }

import ./maze { Maze }

const column_width = 16

fn grid_of(ranges: Size) -> Grid {
  Grid.new([Axis.even("walls", 0.0, 64.0, ranges), Axis.even("symmetry", 0.0, 100.0, ranges)])
}

fn main() -> u8 {
  seed = seed_argument() else {
    Log.line("usage: demo [SEED]")
    return 2
  }

  breed_and_print(seed, 500_000)
  0
}

fn breed_and_print(seed: Int, children: Size) {
  var search = Search<Maze>.new(grid_of(16), maze.variations()), rng = random.new(seed)
  search.seed(Maze.empty(), maze.rate)
  search.run(children, edit rng, maze.rate)
  Console.print(
    "{children.with_commas()} children filled {percent(search.gallery.coverage())} of the cells.\n"
  )
  print_standings(search)

  // A fine grid keeps more stepping stones during the search, and a coarse one is easier to view.
  search.merge_cells(grid_of(4))
  Console.print("\nThe champions after merging, with symmetry rising to the right:")
  print_mazes(search.gallery)
  print_ancestry_of_best(search.gallery)
}

fn seed_argument() -> Int? {
  match Env.args() {
    [] => 1
    [argument] => argument.to_int()
    else => none
  }
}

fn percent(share: F64) -> Text { "{(100.0 * share).to_fixed(0)}%" }

fn print_standings(search: Search<Maze>) {
  for standing in search.standings() {
    payoff = standing.payoff
    Console.print(
      "{standing.name.pad_end(12)} won {payoff.wins} of {payoff.tries.with_commas()} tries"
    )
  }
}

fn print_mazes(gallery: Gallery<Maze>) {
  for row in 0..gallery.grid.axes[0].range_count() {
    var lines: List<Text> = List.filled(Maze.empty().picture().size + 1, "")
    for column in 0..gallery.grid.axes[1].range_count() {
      card: List<Text> = match gallery.champions.get([row, column]) {
        some(champion) => ["{champion.score} steps"] + champion.candidate.picture()
        none => ["none found"]
      }

      for i in 0..lines.size { lines[i].add((card.get(i) else "").pad_end(column_width)) }
    }

    edges = gallery.grid.axes[0].edges
    Console.print("\n{edges[row]} to {edges[row + 1]} walls")
    for line in lines { Console.print(line.trim_end()) }
  }
}

fn print_ancestry_of_best(gallery: Gallery<Maze>) {
  best = gallery.best() else panic("the seed has a cell")
  cell = gallery.grid.cell_of(best.traits) else panic("a champion is on the grid")
  ancestry = gallery.ancestry(cell)
  Console.print("\nThe best maze has {ancestry.size - 1} ancestors. Its line ends:")
  for ancestor in ancestry.last_items(5) {
    origin = ancestor.origin
    how = if origin.variation is some(name) { "{name} of {origin.parents}" } else { "a seed" }
    Console.print("  {ancestor.id}: {ancestor.score} steps, {how}")
  }
}
