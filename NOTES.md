# Notes

## Open questions
- **What is "too close to a line to call"?** The spec doesn't say whether that's in decibels or in
  distance. Since an address is classified from its own value, it's in decibels here: the caller
  gives a margin, and an address is too close if its value is within that margin of a level.
- **What is a gap?** Here it's ground where the model has no answer, which it says by returning NaN.

## Rules that must always hold
1. The model is never asked about the same place twice in one map.
2. An address is classified from the model's value at that address, whatever the map shows there.
3. An address within the margin of a level is listed as too close to call, and no other is.
4. Every outline closes, or ends at the map's edge or at a marked gap.
5. Outlines never cross or touch, whether they're for the same level or for different ones.
6. A level's regions cover the ground that's drawn as at least that loud, and an area leaves out
   holes and gaps.
