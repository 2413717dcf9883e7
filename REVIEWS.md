# Reviews

## 2027-01-07, of 24d1f73
**No bug found.** Everything below was run from throwaway callers of the C release.

### What was tried
- 46,000 random maps with waves, terraces, rounded values, lakes, speckled gaps and infinities, on
  grids up to the coordinate limit, with addresses on and beside the lines. Each was drawn whole and
  thinned, and half had a limit and were carried on. Separate exact geometry checked outlines' ends,
  crossings, holes, parents, areas, drawn bands, `misdrawn`, the distance and repeated calls.
- Accuracy on 300 random airports with one to three routes. At a tolerance of 0.1, the worst ground
  that was found on the wrong side of a line was 0.14 dB from its level.
- The time to thin 1,155 maps of cliffs, slopes and circles, at distances from 1e-8 to 1,000. The worst
  was 5 µs a point. 200,000 addresses on a line, astride it or all at one place took under a second.
  Grids of 1,000 by 1,000 and 1,000,000 by 1 took 1 to 21 s, and the latter's time grew about in step
  with its length.
- No levels; a model that's all NaN, all infinite or flat at a level; the smallest and largest
  distances; the largest grid with a limit; and carrying on one call at a time.
- Eight threads at once, a model that calls the library, a changed rounding mode, small stacks, and
  6,000 maps in a row with no growth in memory.

### For the owner to decide
README.md warns of each of these, so none is counted as a bug. But each could mislead someone, and
the map that comes back gives little or no sign of it. Unless a line says otherwise, the grid has
its corner at (-3000, -3000), spacing 500 and 12 columns and rows, the levels are 55 and 65, depth
is 10, tolerance is 0.1, and the model is 120 - 20 log10(r).

1. **Thinning can take most of a small or narrow region's area,** where README.md says "a little".
   With a level of 95, the region is 36 across and its area is 994. A distance of 5 leaves 853, and
   20 leaves 283. A lobe that's 4,000 by 40 (55 - 20 log10(hypot(x / 2000, y / 20) + 0.001), level
   55) loses 13% at a distance of 5, and 73% at 50. Should a thinned map give the unthinned areas too?
2. **A loud spot between samples isn't drawn.** With 50 + 20 exp(-(s / 100)²), where s is the distance
   from (250, 0), the map is finished and empty, with no coarse cells. Yet 43,600 square units reach
   55, and 9,000 reach 65. An address at the spot uncovers it.
3. **Nor is a small gap.** If the model is NaN within 100 of (1250, 0), there's no gap. That ground is
   counted as reaching 55, and the region isn't marked as cut off.
4. **Stale samples give the old map.** Add 3 dB to the model, and pass the earlier map's `known`.
   There are no calls, and the area at 55 is still 9.92 million, where it should be 19.8. Should the
   library spend a call on checking one? Today's rules forbid that.
5. **A small search depth loses area beside a gap.** If the model is NaN where y < -1490, the area at
   55 is 9.54 million with no search depth, 9.35 with 2, which README.md suggests, and 9.15 with 0.
   All three maps are finished, and their regions are marked as cut off.
6. **Leaving out the search depth can be very costly.** If the model is NaN where y < -2600, depth 16
   takes 5.3 million calls and 5.3 GB, against 732 calls with a search depth of 2. Running out of
   memory stops the caller's process, and loses that request's samples. That last wasn't tried.
