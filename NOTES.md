# Notes

## Open questions
None.

## Rules that must always hold
These hold whether children are rated in a run or in batches.

1. Each champion sits in the one cell that its traits select.
2. A champion is replaced only by a strictly better candidate, so coverage never shrinks on a fixed
   grid.
3. A candidate that fills an empty cell, or beats its cell's champion, is never turned away.
4. Merging cells keeps the best of their champions.
5. Moving an edge loses no champion, and changes no score, ancestry or standing.
6. A champion's ancestry is complete and true, even after its ancestors have been replaced or merged
   away.
7. Variations that have been paying off are tried more often, in large batches too.
8. Every child that was handed out is exactly one of waiting, reported or withdrawn. None is lost,
   and none counts twice.
9. A refused report, withdrawal or move changes nothing.

## Other rules
These are the ones that neither SPEC.md nor README.md gives.

- A grid's axes need different names, and so do a search's variations.
- Each edge from `Axis.even` is the float nearest to its exact place. An end of up to 15 digits
  means the decimal that it prints as, so 0.1 to 0.9 in eight ranges has an edge at exactly 0.3.
- `Axis.even` is refused for the first of these that applies: it has no ranges, an end is infinite
  or NaN, or its edges wouldn't rise. Each has an error of its own, which names the axis.
- A faulty rating fails for the first of these that applies: its score is NaN, it has the wrong
  number of traits, or a trait is NaN. Its child isn't counted as a try. An infinite score is
  allowed.
- A candidate off the grid is turned away, and isn't put in the nearest cell.
- Running or handing out fails if no seed has won a cell, even if it's asked for no children.
- A crossover may draw the same champion as both of its parents.
- If several champions share the top score, `best` may return any of them, and not just the oldest.
- In a merge, a tie goes to the older champion, as if the two had always shared a cell. The maps of
  two searches can't be merged.
- A run's children take no numbers, and a reported child gets its id when it wins.
- If an entry's number and rating are both wrong, the refusal is about its number. A negative number
  was never handed out.
- If several champions would stop a move, its error may name any of them. Ancestors that have been
  replaced never stop one.
