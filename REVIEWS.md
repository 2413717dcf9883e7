# Reviews

## 2027-01-07, of 24d1f73
**No bug found.** Everything below was run from throwaway callers of the C release.

### What was tried
- 46,000 random maps with waves, terraces, rounded values, lakes, speckled gaps and infinities, on
  grids up to the coordinate limit, with addresses on and beside the lines. Each was drawn whole and
  thinned, and half had a limit and were carried on. Separate exact geometry checked outlines' ends,
  crossings, holes, parents, areas, drawn bands, `misdrawn`, the distance and repeated calls.
- Accuracy on 300 random airports with one to three routes. At a tolerance of 0.1, the worst ground
  that was found on the wrong side of a line was 0.14 dB from its level.
- The time to thin 1,155 maps of cliffs, slopes and circles, at distances from 1e-8 to 1,000. The worst
  was 5 µs a point. 200,000 addresses on a line, astride it or all at one place took under a second.
  Grids of 1,000 by 1,000 and 1,000,000 by 1 took 1 to 21 s, and the latter's time grew about in step
  with its length.
- No levels; a model that's all NaN, all infinite or flat at a level; the smallest and largest
  distances; the largest grid with a limit; and carrying on one call at a time.
- Eight threads at once, a model that calls the library, a changed rounding mode, small stacks, and
  6,000 maps in a row with no growth in memory.

### For the owner to decide
README.md warns of each of these, so none is counted as a bug. But each could mislead someone, and
the map that comes back gives little or no sign of it. Unless a line says otherwise, the grid has
its corner at (-3000, -3000), spacing 500 and 12 columns and rows, the levels are 55 and 65, depth
is 10, tolerance is 0.1, and the model is 120 - 20 log10(r).

1. **Thinning can take most of a small or narrow region's area,** where README.md says "a little".
   With a level of 95, the region is 36 across and its area is 994. A distance of 5 leaves 853, and
   20 leaves 283. A lobe that's 4,000 by 40 (55 - 20 log10(hypot(x / 2000, y / 20) + 0.001), level
   55) loses 13% at a distance of 5, and 73% at 50. Should a thinned map give the unthinned areas too?
2. **A loud spot between samples isn't drawn.** With 50 + 20 exp(-(s / 100)²), where s is the distance
   from (250, 0), the map is finished and empty, with no coarse cells. Yet 43,600 square units reach
   55, and 9,000 reach 65. An address at the spot uncovers it.
3. **Nor is a small gap.** If the model is NaN within 100 of (1250, 0), there's no gap. That ground is
   counted as reaching 55, and the region isn't marked as cut off.
4. **Stale samples give the old map.** Add 3 dB to the model, and pass the earlier map's `known`.
   There are no calls, and the area at 55 is still 9.92 million, where it should be 19.8. Should the
   library spend a call on checking one? Today's rules forbid that.
5. **A small search depth loses area beside a gap.** If the model is NaN where y < -1490, the area at
   55 is 9.54 million with no search depth, 9.35 with 2, which README.md suggests, and 9.15 with 0.
   All three maps are finished, and their regions are marked as cut off.
6. **Leaving out the search depth can be very costly.** If the model is NaN where y < -2600, depth 16
   takes 5.3 million calls and 5.3 GB, against 732 calls with a search depth of 2. Running out of
   memory stops the caller's process, and loses that request's samples. That last wasn't tried.

## 2027-01-07, of 71ef240
**No bug found.** This review looked where the one above didn't, also from throwaway callers of the
C release.

### What was tried
- 4,000 runs of five requests, where the grid, levels, depths and addresses changed each time, and
  the earlier samples came back shuffled, repeated and partly lost. Checked: the least limit, that no
  call was wasted, `is_finished`, the coarse cells' sizes, and that the finished map was exactly a
  fresh one. Moving each grid to near the coordinate limit changed no area or count of calls.
- Known areas: 9,000 lobes and runways at many angles, and a source at 2,500 places in a square. No
  lobe of 200 or more across, or circle of 350 or more, was out by over 0.3%. Also models that are
  rounded, capped or jittery, or that return -999 or the largest double for "no answer".
- Whether a wall, ripples or jitter on one half of a map starve the other half's lines of a limit.
- Running out of memory inside `contours_TRY`, at 991 different caps. Each gave its status, and the
  next map was right. Also a host with floating-point traps, flush-to-zero or timer signals; a model
  that forks, throws or jumps out; and addresses at every scale, thinned on a 136 KB stack.
- Times at spacings from 1 to 10,000,000, and for thinning lines that hug each other, a gap or the
  edge, or up to 1,000 levels on one cliff. The longest was 72 s, for 10 million points. Thinning
  took up to 6 µs a point at such sizes, where README.md says about 1 to 4.
- 248,832 grids made of extreme integers, each refused for the right reason.
- The demo under valgrind, with bad paths and on a full disk. It reports a picture that it can't
  save, but with `> /dev/full` it loses its printed report and exits with 0. That isn't counted as a
  bug, since it only prints a fixed example.

### For the owner to decide
These follow from gaps that README.md names, so none is counted as a bug. The request and the model
are those of the review above, unless a line says otherwise. Every map here says that it's finished.

1. **A search depth doesn't find the spots that its advice suggests.** README.md says to make
   `spacing / 2^search_depth` the smallest spot that you need. Move the source to (0, 240), with one
   level of 80. Its circle is 200 across, yet the map is empty at search depths of 2, 3 and 10, and
   with a tolerance of 0. So is the map of a lobe that's 4,000 by 100
   (55 - 20 log10(hypot((x - 100) / 50, (y - 200) / 2000) + 0.001), level 55). Only the other advice,
   on spacing, is safe. Should the section on search depth say so?
2. **A small search depth can draw a gap narrower,** where README.md only says wider. Let the model
   be NaN on a river, where |y - 1000 - 0.3 x| < 20. With a search depth of 4, it's one gap that cuts
   the region for 55 in two. With the suggested 2 or 3, the gaps cover just 13% or 29% of it, and the
   region is drawn across the rest.
3. **One NaN can hide a whole level.** Let the model be NaN only at (0, 0), as 0 / 0 at a source
   would be, and add a level of 85. Its area is 9,917 with no search depth. With 2 or 3 it's 0, and
   there's no region to be marked as cut off. Only the gap hints at it.
4. **Known samples can contradict the map.** In 1, an address at (10, 240) uncovers the circle. Pass
   that map's `known` back without the address, and the map is empty again, though 103 of those
   samples reach the level. Rule 12 in NOTES.md requires that. Should such samples be listed?
5. **A value that's just the margin from a level can go either way.** With a margin of 0.1, values of
   64.9 and 65.1 are too close to call, but 54.9 and 55.1 aren't, because of how doubles round. A
   model that reports tenths will meet this. A margin of 0.15 would avoid it.
6. **A model that's rougher than the tolerance is costly, or fools the estimate.** Rounded to whole
   decibels, the model takes 585,153 calls in place of 865, and still 156,457 with a search depth of
   3. With round(60 + x / 125), the line for 55 is at x = -625 and not -687.5, even at a tolerance of
   1e-9, and no cell is listed as coarse. Should README.md ask for unrounded values?
