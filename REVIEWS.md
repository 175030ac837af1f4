# Reviews

## 2027-01-07, at b2f3ec2

One bug, in favoring. I saw no panic, lost champion or champion in the wrong cell.

### Bug: after a large batch, the variation that's paying off can lose the favor

**Input.** Use `Axis.even("x", 0.0, 100.0, 100)`, the default favoring and `random.new(1)`. Each
candidate is its own rating. Seed a score of 0 at each of the traits 0 to 99. There are two
mutations: "better" adds 1 to its parent's score, and "same" returns its parent. Hand out 5,000
children and report them all, three times.

**Right answer.** "better" has the higher chance after each batch, and most of the next one. It wins
all 100 cells in every batch, and "same" never wins. SPEC.md favors "the variations that have been
paying off", and NOTES.md says that this rule, its 7th, holds for reported children too.

**What it did.** "same" got 4,390 of the third batch's 5,000 children.

| After batch | "better": wins of tries | Its chance | "same": wins of tries | Its chance |
|-|-|-|-|-|
| 1 | 100 of 2,510 | 0.89 | 0 of 2,490 | 0.11 |
| 2 | 200 of 7,019 | **0.13** | 0 of 2,981 | **0.87** |
| 3 | 300 of 7,629 | 0.90 | 0 of 7,371 | 0.10 |

That case recovers, but this one didn't. Let one mutation add 1 if `rng.float() < 0.5`, and the other
if `rng.float() < 0.05`, for 40 such batches. The first won more per try in every batch, yet the
favor swung back and forth. The tries ended at 101,090 and 98,910, and the chances at 0.10 and 0.90.
Seeds 2 to 5 were alike. One child at a time, the tries are 165,463 and 34,537.

It wastes ratings, and doesn't corrupt the map. I saw it only in batches of 2,000 or more, with at
least ten children for each cell and scores that often tie. It didn't show in the second case with
`memory: 5000`, or with README.md's throws and a second mutation that changes nothing.

### For the owner to decide

- **Some moves that the ticket allows are refused,** which is NOTES.md's open question. With the
  edges 0, 1, 2 and 3, and champions at 0.5 and 1.2, edge 1 can't move to 1.5. No program could
  accept that and keep each champion in its own cell, so I don't count it as a bug. But a user will
  meet it: on a full grid of 100 by 100, all nine moves that I tried, each by a quarter of a range,
  were refused. Should such a move drop the worse champion instead?
- **Each win's record is kept for good.** Ten million wins in a grid of one cell took 1.5 GB.
- **Every accepted move goes through all of the champions,** even one to where the edge stands. That
  took 0.4 s for 958,000, so respacing that grid's axis of 1,000 ranges would take about 7 minutes.

### What I tried, from a program that imports the package

- Moves: onto, up to and past a champion, infinite ends and traits, NaN, -0, the largest and
  smallest positions, a grid with no axes, and seeds, reports and merges afterward.
- `Axis.even`: 20,000 random axes against Python's exact fractions, and the largest and smallest
  floats as ends.
- Favoring: known odds of winning, rare wins, no wins, both extremes of `memory` and `exploration`,
  and batches of 1 to 500,000.
- Size: 70 axes with 484,000 tied champions, a million edges, a line of three million ancestors,
  1,000 variations, candidates of 800 KB, 500,000 children waiting through a move, and README.md's
  first example on 10,000 cells. None took more than 10 seconds.
- The demo, with no seed, a negative one and a word.
- `stet prove --list-claims` says that gallery.stet:190 and other lines aren't proved, "since this
  program doesn't build their code". I made that invariant false in a copy, and
  `stet prove Gallery.move_to` refused it, so that one is checked.

## 2027-01-07, at 5dec40b

No new bug. The code hasn't changed since the review above, so its bug still stands. I looked where
that review didn't: at withdrawals, kinds of candidate, ancestries and other ways of calling.

### For the owner to decide

- **A variation whose children are always withdrawn gets most of every batch.** Use
  `Axis.even("x", 0.0, 100.0, 100)`, the default favoring and `random.new(1)`, and seed a score of 0
  at each of the traits 0 to 99. The mutation "good" adds 1 to its parent's score if
  `rng.float() < 0.05`. Every child of "crash" crashes its job, and is withdrawn, as README.md
  suggests. Hand out 10 children and settle them, 1,000 times.

  | The crashed children are | Children of "good" | Its wins | Children of "crash" | Its chance |
  |-|-|-|-|-|
  | withdrawn | 1,481 | 89 | **8,519** | **0.86** |
  | reported as unfit | 8,748 | 448 | 1,252 | 0.10 |

  "crash" never wins, but keeps the win rate of 1 that it started with. Seeds 2 and 3 were alike,
  and leaving its children waiting does the same. NOTES.md says that a withdrawal moves no chance,
  as the ticket on batches asked, so I don't count it as a bug. But it works against SPEC.md's
  favoring, and here it cost four fifths of the wins. Should withdrawals count against a variation,
  or should README.md say to report a child that crashes its own job as unfit?
- **With a crossover, reading every champion's ancestry can take far longer than the search.** On a
  grid of 100 by 100, I ran two million children in 0.3 s, with scores that never stop rising. The
  ancestries that I sampled averaged 480,000 entries and 0.17 s each, and I stopped a loop over all
  of them after 200 s. The answers are that large, so it isn't a bug. But README.md's first example
  has such a loop, and there's no cheaper call for just a champion's parents. That example itself,
  with this grid and three million children, took 4 s.
- **Batches are slow if a candidate holds a large array.** With a field of `[F64; 131072]`, handing
  out and reporting 1,000 children took over 2 s, against 0.05 s for a run. With a `List<F64>` of
  that size, it took 0.07 s.

### What I tried, from a program that imports the package

- Candidates: a unique type, a tree, an optional, a Map, a Frozen list, a stored function, one with
  a NaN and an empty record, each through runs, batches, a move and a merge. Also arrays of up to
  8 MB, and a search whose candidates are searches.
- Calling: 50 tasks that share a search and report each child twice, a run that's canceled, a `rate`
  that fails in a search of its own, and a search that's copied while children wait, then replayed.
- Odd values: infinite scores, ties between 0 and -0, the extreme child numbers, cells that don't
  exist, and a variation with an empty name.
- Favoring: batches of 1 to 1,000, and steady reporting with up to 5,000 children waiting, on 4 and
  100 cells. The better variation got at least three quarters of the tries each time.
- Size: single runs, hand-outs and reports with 632,000 champions and 200,000 children waiting, and
  20 million children in batches that each leave one waiting, which took 20 MB.
- Against 6428917, before batches: the demo prints the same for five seeds, and that commit's
  test/large.stet is no slower.
- The demo: for seeds 1 to 100, I solved all 1,593 printed mazes in Python. Their steps, rows and
  columns were right.
- Shipping: `stet release` and `stet prove deps` pass in a caller, and a caller that's built for
  Python gives the same search as a native one. I built it for JavaScript and wasm too, but didn't
  run those.
