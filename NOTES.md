# Notes

## Open questions about the spec
None.

## Rules that must always hold
1. An area is the same whatever was visited, prepared or released before it. Neither those nor a margin
   ever changes what a look shows, or whether it fails.
2. Every feature belongs to exactly one chunk, so none is doubled or lost at a seam.
3. All chunks agree on which of two overlapping features survives. Two that clash never both do.
4. Reading beyond a declared distance is always an error, even if that ground happens to be loaded. So is
   asking for the nearest feature when a view doesn't go far enough to tell. That never returns its best
   guess, or none.
5. A chunk's seed depends only on the world's seed, its layer's name and its position. A new release of
   the package never changes a chunk's seeds, a feature's seed or the winner of a tie.
6. The chunks in memory are exactly those that some viewer holds. A viewer takes hold of chunks only by
   looking or preparing, and lets go of one as soon as its look, its margin and its prepared area all
   have no use for it.
7. A viewer from a world with another seed or name never changes this world.
8. No look succeeds that needs more chunks than the limit, and none within it is refused as too large. A
   look's need is what a lone viewer would load, with no margin and nothing prepared, so it never depends
   on what was visited or on what other viewers hold.
9. Preparing never makes more chunks than its budget. Once it says that none is missing, and while that
   area stays prepared, the viewer's looks within it succeed and make no chunk.
10. No surviving feature of the layer, inside the view or outside it, is nearer to a point than the one
    that's returned as its nearest, and none that's as near is stronger. Asking for it makes no chunk,
    and changes nothing.
11. Whether a game that builds can be released doesn't hang on the shape of its tile or feature type.

## Other rules
- An area includes all four of its bounds.
- A feature's anchor needn't be inside its area.
- A margin that passes the world's edge keeps what a look there would need if the world went on.
- Preparing makes chunks in the order that a look would, so earlier layers come first.
- A missing chunk of a prepared area that another viewer then loads isn't held until the next call to
  prepare. One that the viewer's own look loads stays held for as long as the area is prepared.
- The chunks that a failed call made still count as made, though it releases them.
- When the nearest feature is too far to tell, the error names the smallest square around the point that
  the view may not read. So it gives away nothing about the ground beyond the declared distance.
