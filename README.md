# elites: the best of every kind

This Stet package is for when you'd like a gallery of different good answers, and not a single
winner. You give it starting candidates, ways to vary them, a score, random numbers and some
measurable traits. It keeps one champion for each combination of trait ranges, breeds from the
champions, and favors the variations that have been paying off. The method is known as MAP-Elites.

## Running a search

Add the package to a program with `stet add PATH/TO/THIS/FOLDER local/elites`. Then make a grid of
traits, list your variations, seed the search and run it. This program looks for the open box that
holds the most for its cardboard, at each height and shape:

```stet
import random { Rng }

import local/elites { Axis, Grid, Rating, Search, Variation }

data Carton { width: F64, depth: F64, height: F64 }

// A higher score is better. There's one trait for each axis, and none means "never keep this".
fn rate(carton: Carton) -> Rating? {
  Carton { width, depth, height } = carton
  cardboard = width * depth + 2.0 * height * (width + depth)
  if width <= 0.0 or depth <= 0.0 or cardboard > 1000.0 { return none }
  Rating { score: width * depth * height, traits: [height, depth / width] }
}

fn stretch(parent: Carton, edit rng: Rng) -> Carton {
  Carton {
    width: parent.width + rng.normal(),
    depth: parent.depth + rng.normal(),
    height: parent.height + rng.normal(),
  }
}

fn mix(base: Carton, sides: Carton, edit _rng: Rng) -> Carton {
  Carton { ..base, height: sides.height }
}

fn main() {
  grid = Grid.new([Axis.even("height", 0.0, 15.0, 3), Axis.new("squareness", [0.0, 0.5, 1.0])])
  variations = [Variation.mutation("stretch", stretch), Variation.crossover("mix", mix)]
  var search = Search<Carton>.new(grid, variations), rng = random.new(1)
  search.seed(Carton { width: 10.0, depth: 5.0, height: 5.0 }, rate)
  search.run(20_000, edit rng, rate)

  Console.print("coverage: {search.gallery.coverage()}")

  // After a long search, reading every ancestry can take far longer than the search did.
  for cell, champion in search.gallery.champions {
    ancestors = search.gallery.ancestry(cell).size - 1
    Console.print("{cell} holds {champion.score.round()}, after {ancestors} ancestors")
  }

  // This merges the three ranges of height into one.
  search.merge_cells(Grid.new([Axis.even("height", 0.0, 15.0, 1), grid.axes[1]]))
  Console.print("{search.gallery.champions.size} champions are left")
}
```

It prints:

```text
coverage: 1
[1, 1] holds 3037, after 91 ancestors
[0, 1] holds 2656, after 101 ancestors
[0, 0] holds 2557, after 97 ancestors
[1, 0] holds 2850, after 93 ancestors
[2, 1] holds 3024, after 90 ancestors
[2, 0] holds 2818, after 92 ancestors
2 champions are left
```

Each axis cuts a trait into ranges, and the grid has a cell for each combination of them. A range
includes its lower edge, and the last includes its upper edge too. A candidate wins the cell that
its traits select if that's empty, or if it has a strictly higher score than the champion there. A
rating with a NaN or the wrong number of traits is faulty, and fails the call.

For each child, the search picks a variation, and draws its parents evenly from all the champions.
A variation pays off when its child wins a cell. By default, a fifth of the tries are spread evenly,
and the rest go by each variation's win rate over about its last 200 tries. To change those, pass
`Favoring { exploration: 0.5, memory: 1000 }`. The same random numbers give the same search, however
it's split into runs.

For a larger example, demo/ breeds a gallery of mazes and draws them in the terminal. Build it with
`stet build demo/main.stet -o tmp/demo`, and run `tmp/demo`, or `tmp/demo 7` for another seed.

## Rating in batches

If ratings come from a slow simulator, from many cores or from your own eye, hand children out, and
report their ratings when they're ready. This program looks for the longest throw for each time in
the air, and rates each batch on all of the cores:

```stet
import cores
import random { Rng }

import local/elites { Axis, Grid, Rating, Search, Variation, Verdict }

data Throw { forward: F64, upward: F64 }

// Follows a ball through the air, a millisecond at a time.
fn simulate_throw(throw: Throw) -> Rating? {
  if throw.forward.hypot(throw.upward) > 30.0 { return none }
  var x = 0.0, y = 2.0, forward = throw.forward, upward = throw.upward, seconds = 0.0
  while y > 0.0 {
    drag = 0.01 * forward.hypot(upward)
    forward -= 0.001 * drag * forward
    upward -= 0.001 * (drag * upward + 9.8)
    x += 0.001 * forward
    y += 0.001 * upward
    seconds += 0.001
  }

  Rating { score: x, traits: [seconds] }
}

fn adjust(parent: Throw, edit rng: Rng) -> Throw {
  Throw { forward: parent.forward + 3.0 * rng.normal(), upward: parent.upward + 3.0 * rng.normal() }
}

fn main() {
  grid = Grid.new([Axis.even("seconds", 0.0, 5.0, 5)])
  var search = Search<Throw>.new(grid, [Variation.mutation("adjust", adjust)]), rng = random.new(1)
  search.seed(Throw { forward: 5.0, upward: 5.0 }, simulate_throw)
  for _ in 0..50 {
    numbers = search.hand_out(100, edit rng)
    verdicts = cores.map(numbers, number => {
      child = search.waiting.get(number) else panic("it was just handed out")
      Verdict { number, rating: simulate_throw(child.candidate) }
    })

    search.report(verdicts)
  }

  Console.print("coverage: {search.gallery.coverage()}")
  for cell, champion in search.gallery.champions {
    Console.print("{cell} goes {champion.score.round()} meters")
  }
}
```

It prints this, however many cores there are:

```text
coverage: 1
[1] goes 45 meters
[2] goes 56 meters
[0] goes 26 meters
[3] goes 58 meters
[4] goes 56 meters
```

Children are bred just as in a run, so handing out and reporting one at a time gives the same
search. Several batches may be out at once, and a report may name any waiting children. Its ratings
take effect in order of number, however they're listed, so the order in which workers finish doesn't
change the search. Separate reports take effect in the order that you make them. Each child is
judged against the grid and champions as they are by then, and only then counts as a try. Seeds,
runs, merges and moves leave waiting children waiting.

**If a child crashes or hangs its own job, report it as unfit,** with
`Verdict { number, rating: none }`. Withdraw a child only for reasons that have nothing to do with
it, such as a lost machine. The search can't know why a job crashed, so a withdrawal is no try, and
moves no chance. Each variation starts with the highest win rate, so one whose children are always
withdrawn, or left waiting, never loses the favor that it starts with. In one test, such a variation
took 8,519 of 10,000 children, and the search had 89 wins. With those children reported as unfit, it
took 1,252, and the search had 448.

A report or withdrawal with a mistake changes nothing. It fails with a `Refusal`, which has the
`number` of the first wrong entry in the list, and its `mistake`: `:never_handed_out`,
`:no_longer_waiting`, `:listed_twice` or `:bad_rating(error)`.

The waiting children are a **large batch** whenever there are more of them than the favoring's
`memory`. If a child has been in a large batch, the memory for its try is stretched by the tries
that its variation had during its wait. So a large batch's tries all count alike, however it's split
into reports, and the tries from before it was handed out count for at most `memory`.

## Moving an edge

If the standings show many children off the grid, or a boundary is badly placed, move one edge and
carry on. In the first example, `search.move_edge("height", 3, F64.infinity())` opens the top range.
The search keeps its champions in their order, and its coverage, ancestries and standings, and rates
nothing again. A champion that the edge passes goes to the cell that its traits now select, and all
later calls go by the new edges. Moving an edge to where it stands changes nothing, even from 0
to -0.

A refused move changes nothing either. It fails with the first `MoveError` of these that applies:
- `:no_such_axis(name)`
- `:no_such_edge(position)`
- `:bad_value(value)`, if it's NaN or would stop the edges from strictly rising
- `:champion_off_grid(id)` or `:champions_share_cell(id, id)`, since a move never loses a champion

## The calls

| Call | What it does |
|-|-|
| `Axis.new(name, edges)`, `Axis.even(name, low, high, ranges)` | Cut a trait into ranges. `Axis.new` takes infinite edges, for open ends. `Axis.even` fails with `:end_not_finite(name)` unless both ends are finite. |
| `Grid.new(axes)` | Has a cell for each combination of ranges. A cell is a list with one range's position for each axis, and `grid.cell_of(traits)` finds it. |
| `Variation.mutation(name, f)`, `Variation.crossover(name, f)` | Make a child from one champion or two. `f` is a named function, which may have stored arguments, as in `nudge(_, _, 0.1)`. |
| `Search<T>.new(grid, variations, favoring)` | Starts an empty search. `favoring` is optional. |
| `search.seed(candidate, rate)` | Offers a starting candidate, and returns `:discovered`, `:improved`, `:no_better`, `:off_grid` or `:unfit`. |
| `search.run(children, edit rng, rate)` | Breeds that many children. Call it again to carry on, with a `rate` that scores in the same way. `rate` may be a closure that uses ports. If it fails, the run stops and keeps what it found. |
| `search.hand_out(children, edit rng)` | Breeds that many children without rating them, and returns their numbers. Those count from 0, are never reused, and aren't champions' ids. |
| `search.waiting.get(number)`, `.children()`, `.count()` | Read one waiting child, go through them all in order of number, or count them. Each has its `number`, `candidate` and `origin`, which names its variation and parents. |
| `search.report(verdicts)` | Takes a list of `Verdict { number, rating }`, and returns one of a seed's five outcomes for each, in the order listed. |
| `search.withdraw(numbers)` | Drops waiting children that went unrated through no fault of their own. |
| `search.merge_cells(coarser)` | Moves to a grid with the same axes and ends, and some of the same edges. |
| `search.move_edge(axis, position, value)` | Moves one edge of the axis with that name, counting from 0. Any edge may move, up or down, and an end may become infinite or finite. |
| `search.standings()` | Gives each variation's tries, wins, off-grid and unfit children, and chance of being tried next, and how many of its children are `waiting` or were `withdrawn`. |
| `search.gallery.champions` | Is the map, from each filled cell to its champion's `id`, `candidate`, `score` and `traits`. |
| `search.gallery.coverage()` | Returns the share of the cells that are filled, from 0 to 1. |
| `search.gallery.best()`, `.champion_for(traits)` | Return the top champion, or the one in the cell that those traits select. |
| `search.gallery.ancestry(cell)` | Lists a champion's ancestors, oldest first, and then the champion. Each has its `id`, `score`, `traits` and `origin`, but no candidate. The list can be huge (see [Limits and timings](#limits-and-timings)). |

## Limits and timings

- Only champions breed, so a cell is reached only if one variation can get there from another cell's
  champion. If coverage stalls, use narrower ranges or bolder variations, and merge cells afterward.
- On a full grid, an edge can't pass a champion, since two would then share a cell.
- With large batches, the favor goes mostly by the latest one. So it can swing if each batch has
  only a few wins, or if two variations both win all that they can. A child that ties with an
  earlier one is a miss, so that's likeliest with many children for each cell. Smaller batches give
  a steadier favor.
- A run or a new batch that's rated partway through a large batch fades it, like any older tries.
- Each win adds a small record for ancestries, which is never dropped. Empty cells take no memory,
  and nor does a child that has been reported or withdrawn, unless it won.
- Reporting or withdrawing a child stays quick however many are waiting, and handing it out and
  reporting it costs only a few copies of it. A move goes through every champion.
- **An ancestry can be huge,** and reading one takes time for each entry. With a crossover and
  scores that keep rising, a champion descends from a large part of all earlier winners. The
  first example reads every ancestry, but after a long search, read only those that you need.

| Job | What it took, roughly |
|-|-|
| Running three million children on a million cells, with two moves and a merge (test/large.stet) | 3 seconds and 540 MB |
| Moving an edge with a million champions | half a second |
| Handing out a million children, and reporting them one at a time in shuffled order (test/many_waiting.stet) | 2 seconds and 150 MB |
| Rating ten batches of 100, with a megabyte array in each candidate (test/large_candidates.stet) | 0.2 seconds |
| Running two million children on a grid of 100 by 100, with a crossover and rising scores | 0.4 seconds |
| Reading one ancestry after that run, with 280,000 entries on average | 0.09 seconds, or a quarter of an hour for all 10,000 |

## What's proved

The package is generic, and the proofs are checked with candidates of Text, for any variations and
any ratings. They say nothing of a call in which a variation or `rate` panics.

- **Cells.** Each champion's traits are within its cell's ranges, and no other cell's. `best`
  returns a champion with the highest score, and `champion_for` returns the one in the right cell.
- **Winning.** Seeds, runs and reports never empty a cell or lower `coverage`, replace a champion
  only with a strictly higher score, and never turn away a candidate that earns a cell. Each new
  champion is a candidate that they judged, with its own rating. That holds even if a run fails.
- **Seeds and runs.** `seed` rates its candidate once and returns the right outcome, and a run that
  finishes has rated as many children as it was asked for. They fail just if `rate` fails, a rating
  is faulty, or a run has no champion to breed from.
- **Batches.** `hand_out` fails just if there's no champion, and gives each child a new number. A
  report or withdrawal is accepted just if each entry is for a different waiting child and no rating
  is faulty. Then exactly those children stop waiting, and each counts once. Nothing else ends a
  wait or changes a waiting child. Ratings take effect in order of number, each with the right
  outcome. Handing out and withdrawing change no champion, ancestry, try or win rate.
- **Merges.** One is accepted just if the new grid has the same axes in the same order, with the
  same ends and no new edges. Each cell then has the best champion of the cells that it's made of.
- **Moves.** One is accepted just if the edge exists, the edges would still rise, and each champion
  would have a cell to itself. Then only that edge changes, though a champion may change cells.
- **Refusals.** A refused report, withdrawal, merge or move changes nothing, and a merge or a move
  never panics.
- **Ancestries.** One has just the champion and all of its recorded ancestors, once each and oldest
  first. A record never changes. A seed has no parents, and a child's recorded variation makes it
  from its recorded parents, for some random numbers. Those were champions when it was bred, and
  breeding draws each of them by its own call of `rng.below`, over all of the champions.
- **Standings.** Seeds and merges don't change them, and each child of a finished run or a report
  adds one try. A win, and any reported try, goes to the variation that bred the child. Each
  variation's `waiting` is right.
- **Favor.** Counting a win never lowers a recent win rate, and counting a miss never raises it.
  Once the memory is full, the newest try's share of the rate is one over the memory. That's
  stretched just if the child has been in a large batch, by its variation's tries during its wait.
  A higher rate never gets a lower chance, and no chance is below an even share of `exploration`.

Each claim is beside its code, except that those about `seed` and `run` are in proved.stet.

## What's only tested

- The variation with more wins is favored, in runs and in large batches, and a large batch's tries
  all count alike. The win rates and chances have the right values, and the tries follow the
  chances. The tests count tries, so they'd miss a lean of a few percent.
- A run's misses and a withdrawal go to the right variation, and nothing but counting a try moves a
  win rate in a run or a report.
- `run` and `hand_out` use each child that they breed, and breed in no other way.
- A search finds good answers, and is the same however it's split into runs, or if its children are
  handed out and reported one at a time.
- `waiting.children()` and `waiting.count()` agree with `waiting.get`.
- `coverage` and `cell_count` give the right figures, `Axis.even` puts its edges in the right
  places, and each mistake gets the right error, including the entry that a `Refusal` names.
- `coverage` is the same after a move, and moving an edge to where it stands changes nothing.
- The examples above print what's shown (test/readme.sh).

tests/model.tests also compares a search with a plain model, after each step of generated seeds,
runs, failed runs, merges, moves, batches, reports and withdrawals.

Some things are checked on every call, and would panic if they were false. A win rate stays between
0 and 1, some variation has a chance of being tried, the arithmetic in `Axis.even` stays finite, a
stretched memory is no shorter and fits in an Int, and a report or withdrawal that has passed its
checks can be carried out.
