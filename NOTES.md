# Notes

## Open questions
None.

## Rules that must always hold
1. Each champion sits in the one cell that its traits select.
2. A champion is replaced only by a strictly better candidate.
3. Coverage never shrinks on a fixed grid.
4. A candidate that fills an empty cell, or beats its cell's champion, is never turned away.
5. Merging cells keeps the best of their champions.
6. A champion's ancestry is complete and true, even after its ancestors have been replaced.
7. Variations that have been paying off are tried more often, in large batches too.
8. Every child that was handed out is exactly one of waiting, reported or withdrawn. None is lost,
   and none counts twice.
9. A refused report or withdrawal changes nothing.
10. Moving an edge loses no champion, and changes no score, ancestry or standing.
11. A refused move changes nothing.

Rules 1 to 7 hold for reported children too.

## Other rules
- Each edge from `Axis.even` is the float nearest to its exact place. An end of up to 15 digits
  means the decimal that it prints as, so 0.1 to 0.9 in eight ranges has an edge at exactly 0.3.
- `Axis.even` is refused for the first of these that applies: it has no ranges, an end is infinite
  or NaN, or its edges wouldn't rise. Each has an error of its own, which names the axis.
- Merging means moving one map to a coarser grid. The maps of two searches can't be combined.
- A candidate off the grid is turned away, and isn't put in the nearest cell.
- An ancestry holds no candidates. A search keeps every winner's record, even if no champion
  descends from it.
- In a merge, a tie goes to the older champion, as if the two had always shared a cell.
- If several champions share the top score, `best` may return any of them, and not just the oldest.
- A score or trait that's NaN, or the wrong number of traits, fails the call. An infinite score is
  allowed.
- Running or handing out fails if no seed has won a cell, even if it's asked for no children.
- A child whose rating fails the run isn't counted as a try.
- Every champion is equally likely to be a parent, whatever its score. A crossover may draw the same
  one twice.
- The same seeds, variations, ratings and random numbers give the same search, however it's split
  into runs.
- A grid's axes need different names, and so do a search's variations.
- Seeds don't count toward any variation's standing, and a merge leaves the standings alone.
- A child that's handed out is bred as in a run, from the champions and chances as they stand.
  Handing out one and reporting it, over and over, gives exactly the search that a run gives.
- Each search numbers the children that it hands out from 0, and never reuses a number. A run's
  children take none. Seeds, runs, merges and moves leave waiting children waiting.
- A report's ratings take effect in order of number, each against the grid and champions as they
  are by then, and its outcomes come in the order listed. Only then is a child a try.
- If more children than the favoring's `memory` were waiting at any time during a child's wait, its
  try is counted with a longer memory: `memory` plus the tries that its variation had during that
  wait. So a large batch's tries all count alike, in whatever order they're reported, and together
  they outweigh the past. Every other try is counted with `memory` itself.
- A reported winner gets its id when it wins. Its ancestry names the parents that it was bred from,
  even if they've since been replaced or merged away.
- A withdrawn child is no try, and moves no win rate or chance.
- A report or withdrawal is refused for its first entry, in the order listed, whose number was never
  handed out, is no longer waiting or was listed before, or whose rating is faulty. A negative
  number was never handed out. If an entry's number and rating are both wrong, the error is about
  its number.
- Reporting or withdrawing a child stays quick however many are waiting, and keeps no memory for it
  unless it won. Handing it out and reporting it costs no more than a few copies of it.
- Any one edge may be moved, and an end may become infinite or finite. From then on, seeds, runs,
  reports and merges go by the new edges, even for children that were already waiting. Nothing is
  rated again, and a child that was counted as off the grid stays counted so.
- A champion that a moved edge passes goes to the cell that its traits now select, with its id and
  ancestry. It keeps its place in the order of `champions`, so the same parents are drawn.
- A move is refused for the first of these that applies: no axis has the name, the axis has no edge
  at the position, the value is NaN or would stop the edges from strictly rising, or a champion
  would be off the grid or share a cell, since no champion may be lost. If several champions would,
  the error may name any of them. Ancestors that have been replaced never stop a move.
- Moving an edge to where it stands changes nothing, even from 0 to -0.
