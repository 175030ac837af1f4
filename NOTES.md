# Notes

## Open questions
- **What does "merging cells" cover?** It's taken to mean moving one map to a coarser grid, whose
  cells are made of whole cells of the old one. Combining the maps of two searches isn't offered.
- **What about a candidate whose traits are outside every range?** It's turned away, and counted. It
  isn't put in the nearest cell, whose ranges would then be untrue of it.
- **Does an ancestry include the ancestors themselves?** It has each one's score, traits, parents
  and variation, but not the candidate, so that a long search holds only one candidate per cell.

## Rules that must always hold
1. Each champion sits in the one cell that its traits select.
2. A champion is replaced only by a strictly better candidate.
3. Coverage never shrinks on a fixed grid.
4. A candidate that fills an empty cell, or beats its cell's champion, is never turned away.
5. Merging cells keeps the best of their champions.
6. A champion's ancestry is complete and true, even after its ancestors have been replaced.
7. Variations that have been paying off are tried more often.
