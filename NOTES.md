# Notes

## Open questions
None.

## Rules that must always hold
These hold at any search depth.

1. The model is never asked about the same place twice in one map.
2. An address is classified from the model's value at that address, whatever the map shows there.
3. An address within the margin of a level is listed as too close to call, and no other is.
4. Every outline closes, or ends at the map's edge or at a marked gap.
5. Outlines never cross or touch, whether they're for the same level or for different ones.
6. A level's regions cover the ground that's drawn as at least that loud, and an area leaves out
   holes and gaps.
7. A level's outlines are exactly the parts of its regions' boundaries that aren't the map's edge or
   a gap's rim.
8. A region is marked `is_cut_off` exactly when it touches the map's edge or a gap.
9. An outline that ends at a gap ends on one of the finest cells that `depth` allows.
10. Lowering the search depth never samples a place that the higher one didn't, and a search depth
    equal to `depth` gives the same map as none.

## Other rules
- A search depth runs from 0 to `depth`. Any other is refused as `bad_search_depth`, but only if the
  request has no other problem.
- A cell *has a line* if, among its corners that have values, one reaches some level and another is
  under that level. An infinite value is a value, and a gap's cell can have a line.
- A cell that has a line may be split up to `depth`. Any other is split only while it's coarser than
  the search depth, whether it's on a gap's rim, the rim of infinite ground or a cliff, or is just
  near a level. The search depth doesn't limit a split that a neighbor or an address needs.
- "Too close to call" is a margin in decibels, not a distance. An address whose value is clear, but
  that the outlines put on the wrong side, keeps its band and is listed separately as `misdrawn`.
- A value that equals a level counts as reaching it. So a lone sample that just equals a level gets
  a tiny ring, with almost no area.
- An address that's within the margin of two levels is reported against the nearer, or the lower in
  a tie. With a margin of 0, only a value that equals a level is too close.
- An address off the map is computed and classified like any other, but no cells are split for it.
- An address that's off the map or in a gap is never listed as misdrawn. One that's exactly on a
  line counts as drawn on its louder side, and one on a gap's rim as on the ground beside the gap.
  `misdrawn` is in ascending order.
- An infinite value is a real answer, above or below every level, and not a gap. A line beside one
  crosses the side halfway, as it does between two values whose difference overflows a double.
- A gap is where the model returns NaN. It takes in each cell that has a corner with no value.
- A gap's own `is_cut_off` is always true.
- With a depth of 1 or more, the center of every square is sampled, whatever the search depth.
- A request can't limit its samples, and a map doesn't list the places that were left coarse. The
  owner will ask for those separately.
- Flat ground that's exactly at a level has no line, and isn't split for that level.
- Apart from those for addresses, the samples that are taken don't depend on which way the model
  faces: mirroring it on the grid mirrors them.
- The order of the addresses has no effect on the outlines, or on which cells are split.
- A region's rings never cross, but may touch each other at a point where two gaps do, or where a
  gap meets the map's edge.
- To keep lines apart, a crossing is moved along its side by about 2^-26 of a unit for each level.
