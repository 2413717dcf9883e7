# Notes

## Open questions
- **What is "too close to a line to call"?** The spec doesn't say whether that's in decibels or in
  distance. Since an address is classified from its own value, it's in decibels here: the caller
  gives a margin, and an address is too close if its value is within that margin of a level.
  An address that the outlines put on the wrong side, but whose value is clear, still gets its band,
  and is listed separately as `misdrawn`.
- **What is a gap?** Here it's ground where the model has no answer, which it says by returning NaN.

## Rules that must always hold
1. The model is never asked about the same place twice in one map.
2. An address is classified from the model's value at that address, whatever the map shows there.
3. An address within the margin of a level is listed as too close to call, and no other is.
4. Every outline closes, or ends at the map's edge or at a marked gap.
5. Outlines never cross or touch, whether they're for the same level or for different ones.
6. A level's regions cover the ground that's drawn as at least that loud, and an area leaves out
   holes and gaps.
7. A level's outlines are exactly the parts of its regions' boundaries that aren't the map's edge or
   a gap's rim.
8. A region is marked `is_cut_off` exactly when it touches the map's edge or a gap.

## Other rules
- A value that equals a level counts as reaching it. So a lone sample that just equals a level gets
  a tiny ring, with almost no area.
- An address that's within the margin of two levels is reported against the nearer, or the lower in
  a tie. With a margin of 0, only a value that equals a level is too close.
- An address off the map is computed and classified like any other, but no cells are split for it.
- An address that's off the map or in a gap is never listed as misdrawn. One that's exactly on a
  line counts as drawn on its louder side, and one on a gap's rim as on the ground beside the gap.
  `misdrawn` is in ascending order.
- An infinite value is a real answer, above or below every level, and not a gap. A line beside one
  crosses the side halfway.
- The rim of a gap, or of ground with infinite values, is split to the full depth, even far from
  any level. A gap takes in each cell that has a corner with no value.
- A gap's own `is_cut_off` is always true.
- With a depth of 1 or more, the center of every square is sampled.
- A region's rings never cross, but may touch each other at a point where two gaps do, or where a
  gap meets the map's edge.
- To keep lines apart, a crossing is moved along its side by about 2^-26 of a unit for each level.
