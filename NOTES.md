# Notes

## Open questions
- **What does "merging cells" cover?** It's taken to mean moving one map to a coarser grid, whose
  cells are made of whole cells of the old one. Combining the maps of two searches isn't offered.
- **What about a candidate whose traits are outside every range?** It's turned away, and counted. It
  isn't put in the nearest cell, whose ranges would then be untrue of it.
- **Does an ancestry include the ancestors themselves?** It has each one's score, traits, parents
  and variation, but not the candidate, so that a long search holds only one candidate per cell.
- **Should a search forget winners that no champion descends from?** It keeps every winner's record,
  so memory grows with the wins, even on a small grid. Five million wins on 100 cells took 757 MB,
  and the champions descended from 1 in 40 of them. Dropping the rest would change no ancestry, but
  would take a sweep now and then.

## Rules that must always hold
1. Each champion sits in the one cell that its traits select.
2. A champion is replaced only by a strictly better candidate.
3. Coverage never shrinks on a fixed grid.
4. A candidate that fills an empty cell, or beats its cell's champion, is never turned away.
5. Merging cells keeps the best of their champions.
6. A champion's ancestry is complete and true, even after its ancestors have been replaced.
7. Variations that have been paying off are tried more often.

## Other rules
- Each edge from `Axis.even` is the float nearest to its exact place. An end of up to 15 digits
  means the decimal that it prints as, so 0.1 to 0.9 in eight ranges has an edge at exactly 0.3. An
  end that's infinite or NaN is refused.
- In a merge, a tie goes to the older champion, as if the two had always shared a cell.
- If several champions share the top score, `best` may return any of them, and not just the oldest.
- A score or trait that's NaN, or the wrong number of traits, fails the call. An infinite score is
  allowed.
- A run fails if no seed has won a cell, even if it's asked for no children.
- A child whose rating fails the run isn't counted as a try.
- Every champion is equally likely to be a parent, whatever its score. A crossover may draw the same
  one twice.
- The same seeds, variations, ratings and random numbers give the same search, however it's split
  into runs.
- A grid's axes need different names, and so do a search's variations.
- Seeds don't count toward any variation's standing, and a merge leaves the standings alone.
