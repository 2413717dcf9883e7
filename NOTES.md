# Notes

## Open questions
None.

## Rules that must always hold
These hold at any search depth and thinning distance, and however early a limit stops the map.

1. The model is never called more often than the limit, twice for one place, or for a known place.
2. An address is classified from its own value, known or computed, whatever the map shows there.
   It's too close to call exactly when its distance from a level is over the margin by no more than
   a billionth of the margin.
3. Every outline closes, or ends at the map's edge or at a marked gap.
4. Outlines never cross or touch, whether they're for the same level or for different ones.
5. A level's regions cover the ground that's drawn as at least that loud, and an area leaves out
   holes and gaps.
6. A level's outlines are exactly the parts of its regions' boundaries that aren't the map's edge or
   a gap's rim. A region is marked `is_cut_off` exactly when it touches either of those.
7. A gap's cell that has a corner with a value is of the finest size, or is listed as left coarse:
   for the limit if that stopped its split, and otherwise for the search depth. If an outline ends
   on it, only the limit can leave it coarse.
8. Among finished maps, lowering the search depth never samples a place that the higher one didn't.
9. A limit of a, and then of b with the first map's samples, makes the same calls and draws the same
   map as a limit of a + b. A finished map is drawn exactly as with no limit and nothing known, down
   to the order of its points, if the known values are the model's.
10. A map is finished exactly when no cell is listed for the limit. If it isn't, the whole limit was
    spent.
11. Every point of an unthinned outline is within the thinning distance of the thinned one, which
    keeps some of those points in their order, with the first and the last.
12. Thinning never changes the band that an address is drawn in, even one that's too close to call,
    has no value or is misdrawn. Other samples may end up on the wrong side of a thinned line.
13. Thinning only drops points from lines. It loses no outline, region or hole, and keeps their
    order. A level's unthinned area is exactly the area that the request gives with no thinning.

## Other rules
### Requests
- Of several problems, the first in this order is reported: the grid, the levels, `depth`,
  `address_depth`, the tolerance, the margin, an address, the search depth, the thinning distance,
  a known sample, and the limit.
- A negative limit is too small even if everything is known.
- 0 and -0 are one place, and equal as values or as thinning distances. Of a place that's given
  twice, the first is handed back.

### Values
- A value that equals a level reaches it. So a lone sample that just equals a level gets a tiny
  ring, with almost no area, and flat ground at a level has no line and isn't split for that level.
- An infinite value is above or below every level, and isn't a gap. A line beside one crosses the
  side halfway, as it does between two values whose difference overflows a double.
- A gap takes in each cell that has a corner with no value. Its own `is_cut_off` is always true.

### Addresses
- An address that's within the margin of two levels is reported against the nearer, or the lower in
  a tie. A value whose distance from a level overflows a double isn't too close to it.
- An address off the map is computed and classified like any other, but no cells are split for it.
- `misdrawn` is in ascending order, and only has addresses whose verdict is a band. It has none
  that's off the map or in a gap. One that's exactly on a line counts as drawn on its louder side,
  and one on a gap's rim as on the ground beside the gap.
- The order of the addresses has no effect on the outlines, or on which cells are split.

### Cells
- A cell *has a line* if, among its corners that have values, one reaches some level and another is
  under that level. So a gap's cell can have one.
- Past the search depth, a cell that has no line is split only for a neighbor or an address. But
  with a depth of 1 or more, the center of every square is sampled.
- Once the limit is spent, splits that need no call still happen. That includes a neighbor's split
  for a cell that then can't be split itself.
- A cell has no estimate of its error before its square's center is sampled, or if either of its
  last two splits couldn't be predicted. One that's been split only once has the center's estimate.
- The cells that are listed for the search depth come after all the others.
- Apart from those for addresses, the samples that a finished map takes don't depend on which way
  the model faces: mirroring it on the grid mirrors them.

### Outlines and regions
- A region's rings never cross, but may touch each other at a point where two gaps do, or where a
  gap meets the map's edge.
- To keep lines apart, a crossing is moved along its side by about 2^-26 of a unit for each level.
- Thinning drops one point at a time, and leaves a closed outline at least three corners. If it
  drops the point that a region's ring starts at, the ring starts at the next that's kept.
