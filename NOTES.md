# Notes

## Open questions
- **What is "too close to a line to call"?** The spec doesn't say whether that's in decibels or in
  distance. Since an address is classified from its own value, it's in decibels here: the caller
  gives a margin, and an address is too close if its value is within that margin of a level.
  An address that the outlines put on the wrong side, but whose value is clear, still gets its band,
  and is listed separately as `misdrawn`.
- **What is a gap?** Here it's ground where the model has no answer, which it says by returning NaN.
- **How finely should a gap's rim be traced?** Here it's to the full `depth`, whatever the tolerance
  and however far from a level, and so is the rim of infinite ground. That keeps gaps small, but
  isn't "few samples": a map that takes 622 takes 50,000 at depth 10 with one gap 1.3 km across, and
  790,000 at depth 14. The alternative is a separate depth for rims, in the request.
- **Should a request be able to limit its samples?** Here it can't. A very large grid, or a deep map
  of a rough model, runs until it's done or memory runs out. Nor does a map say where `depth` ran
  out before `tolerance` was met. The alternative is a budget, and a list of the places left coarse.
- **Should a gap's `is_cut_off` say anything?** Here it's always true. The alternative is to set it
  only for a gap that reaches the map's edge.

## Rules that must always hold
1. The model is never asked about the same place twice in one map.
2. An address is classified from the model's value at that address, whatever the map shows there.
3. An address within the margin of a level is listed as too close to call, and no other is.
4. Every outline closes, or ends at the map's edge or at a marked gap.
5. Outlines never cross or touch, whether they're for the same level or for different ones.
6. A level's regions cover the ground that's drawn as at least that loud, and an area leaves out
   holes and gaps.
7. A level's outlines are exactly the parts of its regions' boundaries that aren't the map's edge or
   a gap's rim.
8. A region is marked `is_cut_off` exactly when it touches the map's edge or a gap.

## Other rules
- A value that equals a level counts as reaching it. So a lone sample that just equals a level gets
  a tiny ring, with almost no area.
- An address that's within the margin of two levels is reported against the nearer, or the lower in
  a tie. With a margin of 0, only a value that equals a level is too close.
- An address off the map is computed and classified like any other, but no cells are split for it.
- An address that's off the map or in a gap is never listed as misdrawn. One that's exactly on a
  line counts as drawn on its louder side, and one on a gap's rim as on the ground beside the gap.
  `misdrawn` is in ascending order.
- An infinite value is a real answer, above or below every level, and not a gap. A line beside one
  crosses the side halfway, as it does between two values whose difference overflows a double.
- A gap takes in each cell that has a corner with no value.
- With a depth of 1 or more, the center of every square is sampled.
- Flat ground that's exactly at a level has no line, and isn't split for that level.
- Apart from those for addresses, the samples that are taken don't depend on which way the model
  faces: mirroring it on the grid mirrors them.
- The order of the addresses has no effect on the outlines, or on which cells are split.
- A region's rings never cross, but may touch each other at a point where two gaps do, or where a
  gap meets the map's edge.
- To keep lines apart, a crossing is moved along its side by about 2^-26 of a unit for each level.
