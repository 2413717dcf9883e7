# Notes

## Open questions
None.

## Rules that must always hold
These hold at any search depth and thinning distance, and however early a limit stops the map.

1. The model is never called more often than the limit, twice for one place, or for a known place.
2. An address is classified from its own value, known or computed, whatever the map shows there.
3. An address within the margin of a level is listed as too close to call, and no other is. It's
   within the margin if its distance is over the margin by no more than a billionth of the margin.
4. Every outline closes, or ends at the map's edge or at a marked gap.
5. Outlines never cross or touch, whether they're for the same level or for different ones.
6. A level's regions cover the ground that's drawn as at least that loud, and an area leaves out
   holes and gaps.
7. A level's outlines are exactly the parts of its regions' boundaries that aren't the map's edge or
   a gap's rim.
8. A region is marked `is_cut_off` exactly when it touches the map's edge or a gap.
9. An outline that ends at a gap ends on one of the finest cells that `depth` allows, or on a
   gap's cell that's listed for the limit.
10. Among finished maps, lowering the search depth never samples a place that the higher one didn't.
    A search depth equal to `depth` gives the same map as none.
11. A limit of a, and then of b with the first map's samples, makes the same calls and draws the same
    map as a limit of a + b.
12. A finished map is drawn exactly as with no limit and nothing known, down to the order of its
    points, if the known values are the model's.
13. A map is finished exactly when no cell is listed for the limit. If it isn't, the whole limit was
    spent.
14. Every point of an unthinned outline is within the thinning distance of the thinned one, which
    keeps some of those points in their order, with the first and the last.
15. Thinning never changes the band that an address is drawn in.
16. Thinning changes none of the model's calls, the findings, the samples handed back or the cells
    left coarse.
17. Thinning loses no outline, region or hole, and keeps their order. It leaves the gaps alone, and
    a region's stretches along them and along the map's edge.
18. A gap's cell that has a corner with a value is of the finest size, or is listed as left coarse:
    for the limit if that stopped its split, and otherwise for the search depth.
19. A level's unthinned area is exactly the area that the same request gives with no thinning.

## Other rules
- A search depth runs from 0 to `depth`. Any other is refused as `bad_search_depth`, but only if the
  request has no other problem, apart from its thinning distance, its known samples and its limit.
- A cell *has a line* if, among its corners that have values, one reaches some level and another is
  under that level. An infinite value is a value, and a gap's cell can have a line.
- A cell that has a line may be split up to `depth`. Any other is split only while it's coarser than
  the search depth, whether it's on a gap's rim, the rim of infinite ground or a cliff, or is just
  near a level. The search depth doesn't limit a split that a neighbor or an address needs.
- The cells that are listed for the search depth come after all the others.
- "Too close to call" is a margin in decibels, not a distance. An address whose value is clear, but
  that the outlines put on the wrong side, keeps its band and is listed separately as `misdrawn`.
- A value that equals a level counts as reaching it. So a lone sample that just equals a level gets
  a tiny ring, with almost no area.
- An address that's within the margin of two levels is reported against the nearer, or the lower in
  a tie. With a margin of 0, only a value that equals a level is too close.
- A value whose distance from a level is infinite, or overflows a double, isn't too close to it.
- An address off the map is computed and classified like any other, but no cells are split for it.
- An address that's off the map or in a gap is never listed as misdrawn. One that's exactly on a
  line counts as drawn on its louder side, and one on a gap's rim as on the ground beside the gap.
  `misdrawn` is in ascending order.
- An infinite value is a real answer, above or below every level, and not a gap. A line beside one
  crosses the side halfway, as it does between two values whose difference overflows a double.
- A gap is where the model returns NaN. It takes in each cell that has a corner with no value.
- A gap's own `is_cut_off` is always true.
- With a depth of 1 or more, the center of every square is sampled, whatever the search depth.
- The last problems to be reported are a bad thinning distance, then a bad known sample, and then
  too small a limit. A negative limit is too small even if everything is known.
- 0 and -0 are one place, and equal values. Of a place that's given twice, the first is handed back.
- Once the limit is spent, splits that need no call still happen. That includes a neighbor's split
  for a cell that then can't be split itself.
- A cell has no estimate, so that its error is infinite, before its square's center is sampled, in a
  gap, on the rim of infinite ground, or if either of its last two splits couldn't be predicted.
  One that's been split only once has the estimate from its square's center.
- Flat ground that's exactly at a level has no line, and isn't split for that level.
- Apart from those for addresses, the samples that a finished map takes don't depend on which way
  the model faces: mirroring it on the grid mirrors them.
- The order of the addresses has no effect on the outlines, or on which cells are split.
- A region's rings never cross, but may touch each other at a point where two gaps do, or where a
  gap meets the map's edge.
- To keep lines apart, a crossing is moved along its side by about 2^-26 of a unit for each level.
- Thinning drops one point at a time, and stops when no single point can go. A point stays if its
  outline would otherwise touch or pass over an outline or a gap, lie along the map's edge, or close
  with fewer than three corners.
- Every address on the map keeps its drawn band, even one that's too close to call, has no value or
  is misdrawn. Other samples may end up on the wrong side of a thinned line.
- If the point that a region's ring starts at is dropped, the ring starts at the next that's kept.
- A thinning distance of -0 is the same as 0.
