# contours
This library lets a C program draw a noise map from a model that's slow to compute. You give it a
function that returns the noise at one point, and the levels that you want lines for, such as 55 and
65 dB. It returns each level's outlines, the regions inside them with their holes and areas, and a
verdict for each address that you ask about.

To save calls of the model, it starts with a coarse grid, and cuts the grid's squares into
triangular *cells*, with a sample at each corner. It then splits cells only near the levels, the
addresses and any *gaps*, which are where the model has no answer.

## Drawing a map
This program maps the noise around a single source, and asks about two homes. Save it as example.c
in this folder.

```c
#include "contours.h"
#include <math.h>
#include <stdio.h>

// Your model. Return NaN where it has no answer.
static double noise_at(void *context, const contours_Point *point) {
  (void)context;  // This is the last argument of contours_draw.
  return 120 - 20 * log10(hypot(point->x, point->y));
}

int main(void) {
  const double levels[] = {55, 65};
  const contours_Point homes[] = {{900, 200}, {560, 30}};
  contours_Request request = {
      .grid = {.west = -3000, .south = -3000, .spacing = 500, .columns = 12, .rows = 12},
      .levels = {levels, 2},
      .depth = 6,        // The finest cells are 500 m / 2^6 across.
      .tolerance = 0.1,  // Stop splitting where lines are good to about 0.1 dB.
      .search_depth = {.is_some = true, .value = 3},  // Halve at most 3 times to look for a line.
      .addresses = {homes, 2},
      .address_depth = 2,  // Halve the cells around each address at least twice.
      .margin = 0.5,       // Within 0.5 dB of a level is too close to call.
  };

  contours_NoiseMapOrProblem result = contours_draw(&request, noise_at, NULL);
  if (result.kind != contours_NoiseMapOrProblem_ok) return 1;  // contours_describe says why.

  printf("%.2f km2 reaches 65 dB\n", result.ok.contours.data[1].unthinned_area / 1e6);
  for (size_t i = 0; i < result.ok.too_close.size; i++) {
    printf("address %d is too close to call\n", (int)result.ok.too_close.data[i]);
  }

  contours_drop_NoiseMap(&result.ok);
}
```

These commands build the library and the program, and run it:

```sh
stet release contours.stet --lib c -o dist/c
cc -O2 -iquote dist/c example.c dist/c/contours_rt.c dist/c/libcontours.a -pthread -lm -o dist/example
dist/example
```

It prints these two lines:

```text
0.99 km2 reaches 65 dB
address 1 is too close to call
```

hosts/c/noise_map.c is a fuller demo, which is built in the same way. It prints a report on a made-up
airport, and draws its map in the SVG file that you name. It calls the model about 6,300 times, where
a full grid of its finest cells has 960,000 points. It doesn't notice if its report can't be printed.

## What a map holds
The header, dist/c/contours.h, describes every field of a request and a map. An address's *band* is
the number of levels that its value reaches.

| Field | What it holds |
|-|-|
| `contours` | For each level, its `outlines` (the lines), its `regions` (the ground that's at least that loud), their total `area`, and the `unthinned_area`, which is the one to quote. A region has an outer ring, holes, an area, and the region of the level below that it lies in. |
| `gaps` | The regions where nothing is drawn, because the model returned NaN. |
| `findings` | Each address's own value, and its verdict: a band, too close to call, or no value. |
| `too_close` | The addresses that are within `margin` of a level. |
| `misdrawn` | The addresses that even the finest cells, or those that a limit left, draw in the wrong band. Trust their findings. |
| `samples` | How many times the model was called. |
| `known` | The samples to bring to the next request: this one's in their order, each place once, and then the new ones in the order of the calls. |
| `coarse_cells` | Where the map falls short. Each has its three `corners`, its estimated `error` and a `reason`. |
| `is_finished` | True exactly when no cell is listed for the limit. |

## Limits and advice
- **Use flat coordinates,** such as UTM metres. The grid's corner and spacing are whole numbers,
  and it has to stay within 100,000,000 of the origin. There can be 1,000 levels, and `depth` can be
  16. These limits let every point be an exact double, so rounding can't make lines cross.
- **Choose a spacing that's no larger than the smallest feature you care about.** A loud spot or a
  gap that lies between samples can be missed unless it has an address in it. The map gives no
  sign of that: it's finished and lists no cell, and a region is drawn across a missed gap, without
  being marked as cut off.
- **`tolerance` is an estimate and not a bound,** for the same reason. On 300 random airports at a
  tolerance of 0.1, the worst ground found on the wrong side of a line was 0.14 dB from its level.
- **A value that's just the margin from a level is too close to call.** Its distance can be over
  `margin` by a billionth of `margin`, so 55.1 is within 0.1 of 55, though as doubles it's a hair
  farther. A margin of 0 takes in only the level itself, and an infinite value is never too close.
- **A tolerance of 0 splits every cell on a line to the full depth,** which can take many samples.
- **Return unrounded values, or else keep `tolerance` above the rounding step.** Lines are then only
  good to about that step. The library can't tell rounding from real steps, so a smaller tolerance
  traces their edges to the full depth. Rounded to whole decibels, at depth 10 with no addresses or
  search depth, the example's model takes 585,153 calls at a tolerance of 0.1, and 693 at 1.5. A
  search depth of 3 still leaves 156,457. Steps can also fool the estimate at any tolerance, with no
  cell listed: `round(60 + x / 125)` gets its line for 55 at x = -625, and not at -687.5.
- **Give a search depth if your model has gaps, cliffs or infinite ground,** as `log10(0)` is.
  Without one their rims are split to the full depth, and each step of `depth` doubles those
  samples. At depth 16, a sea along one side of the example's map takes 5.3 million calls and 5.3
  GB, against 732 calls with a search depth of 2. If memory runs out, that request's samples are
  lost.
- **The library itself takes about 5 µs and 1 KB for each sample.** Each level adds about 0.5 µs, so
  1,000 levels take 100 times as long. That goes for the known samples that a map uses too, and a
  limit doubles the time. Grids of a million squares have taken from 1 to 21 s.
- **The model is called on your thread,** which should have 80 KB of stack to spare, or 128 KB with
  a thinning distance, as well as what the model needs.

## Stopping and carrying on
`limit` is the most calls of the model to make, and `known` brings samples that needn't be computed
again. This draws the example's map in goes of 400 calls:

```c
request.limit = (contours_IntOrNone){.is_some = true, .value = 400};
contours_NoiseMapOrProblem result = contours_draw(&request, noise_at, NULL);

while (result.kind == contours_NoiseMapOrProblem_ok && !result.ok.is_finished) {
  contours_NoiseMap so_far = result.ok;  // Show it, or save its `known` and stop for the day.
  request.known = (contours_SampleSlice){so_far.known.data, so_far.known.size};
  result = contours_draw(&request, noise_at, NULL);
  request.known = (contours_SampleSlice){0};  // It pointed into the map that's now dropped.
  contours_drop_NoiseMap(&so_far);
}
```

- **Samples are only good while the model is unchanged.** The library can't tell if they're stale,
  and just draws the old map again. So throw them away when the routes, the fleet or anything else
  in the model changes. The request may change freely: another level or address costs only the
  samples that are new.
- **A map can contradict known samples that it has no use for.** If an address uncovered a loud
  spot, a request without that address loses the spot again, even though its samples are known.
- **Stopping loses nothing.** A limit of a and then of b makes the same calls and draws the same map
  as a limit of a + b. A finished map is drawn exactly as with no limit and nothing known.
- **A limit has to cover the addresses, the grid's corners and, if `depth` is 1 or more, the
  squares' centers.** Each place counts once, and known ones are free. A smaller limit is refused as
  `limit_too_small`, which holds the least that would do. Leaving the limit out, or zeroed in C,
  means no limit, which isn't the same as giving 0.
- **The whole limit is spent, unless the map is finished sooner.** Three kinds of work take equal
  turns: smooth lines, with the largest error first; lines at peaks, cliffs and gaps; and the rest,
  such as rims and addresses. So a rim or a cliff can't starve the lines.
- **A known sample stands in for the model at exactly its place.** NaN and the infinities are
  values. A place that isn't finite, or is given again with another value, is refused as
  `bad_known_sample`, which holds the first index at fault.

A cell is in `coarse_cells` for one of three reasons. Its `error` is infinite if there's no
estimate, as at depth 0, in a gap or on the rim of infinite ground.

| `reason` | What it means | What helps |
|-|-|-|
| `limit` | It would have been split, and not just for a neighbor, but the limit ran out. | Carrying on. |
| `depth` | It's of the finest size, isn't a gap and has a line, but its error isn't under `tolerance`. | More `depth`, unless it's on a cliff. |
| `search_depth` | It's a gap's cell that has a corner with a value, isn't of the finest size, and isn't listed for the limit. It may hide a line or a whole region, but doesn't make the map unfinished. | A larger `search_depth`, or none. Pass `known` back in, so that you pay only for the new samples. |

## Choosing a search depth
`search_depth` says how finely to look where no line has been found. It's counted as `depth` is, and
runs from 0 to `depth`. A cell with corners on both sides of a level is still split up to `depth`,
and so are those that addresses need. Leaving it out, or zeroed in C, is the same as giving `depth`.
To give one from C, set `is_some` as well as `value`.

**A search depth only follows up what the grid's samples hint at.** It takes a smaller spacing or an
address to find the rest. On the example's grid, a circle that's 200 m across can lie between the
samples and be missed at every search depth, even with a tolerance of 0, and no cell is listed. So
can a lobe that's 4,000 m by 100. A spacing of 200 finds that circle.

Choose it so that `spacing / 2^search_depth` is about the smallest detail that you need from those
hints, or the widest strip that you can lose beside a gap. 2 or 3 is a good start. Lowering it never
adds a sample to a finished map, but a small one has costs:

- **A gap is drawn wider, so a region beside it loses area.** The rim can be out by a whole cell of
  that size, and a line that lies within those cells can be hidden. Where an outline runs into the
  gap, a finished map still follows it to one of the finest cells.
- **A gap can hide a whole region.** If the example's model has no answer at the source alone, a
  search depth of 2 or 3 draws nothing at 85 dB, where there should be about 9,900 m². The map is
  still finished, so look in `coarse_cells` for the reason `search_depth` before you quote an area.
  A larger search depth, or none, shows what those cells hide.
- **Most of a narrow gap can be missed.** On the example's grid, a search depth of 2 finds a river
  that's 40 m wide in just three places, and regions are drawn across the rest. Only the parts that
  were found have cells listed. A larger search depth follows it from there.
- **A small loud spot is more easily missed,** and so is the narrow tip of a lobe, since a cell
  that's only near a level isn't split past it. An address in the spot still uncovers it.

Here's the example's model with no addresses, at depth 10, and with no answer over a sea:

| `search_depth` | Samples, if the sea is far from the lines | If the lines run into it | km² at 55 dB then |
|-|-:|-:|-:|
| 0 | 549 | 911 | 5.74 |
| 2 | 732 | 1,026 | 5.86 |
| 4 | 1,857 | 1,943 | 5.96 |
| 6 | 4,420 | 4,978 | 6.01 |
| none | 61,485 | 69,837 | 6.02 |

## Choosing a thinning distance
`thinning_distance` drops points from the outlines, so that a map is small enough to publish. It's
in the grid's unit, and each dropped point is within it of the straight piece that replaces it.
Leaving it out, or 0, keeps every point. One that's negative or isn't finite is refused as
`bad_thinning_distance`.

Choose the most that a line can be out without anyone noticing, such as the ground that one pixel
covers at your closest zoom. A few metres suits a street map. To try another distance, pass the
map's `known` back in: a finished map then costs no calls. Here's the example's model with no
addresses or search depth, at depth 10 and a tolerance of 0:

| `thinning_distance` | Points | km² at 55 dB | km² at 65 dB |
|-|-:|-:|-:|
| 0 | 65,466 | 9.935 | 0.993 |
| 1 | 174 | 9.928 | 0.992 |
| 5 | 82 | 9.907 | 0.987 |
| 50 | 34 | 9.820 | 0.892 |

- **Quote a level's `unthinned_area`.** It's exactly the `area` that the same request gives with no
  thinning. A level's `area`, and each region's, follow the thinned outlines, as in the table.
- **A small or narrow region can lose most of its area.** A rounded one shrinks by up to about the
  distance times its outline's length. At a tolerance of 0.1, that model's circle for 95 dB is 36 m
  across, and a distance of 20 takes it from 994 m² to 283. A lobe that's 4,000 m by 40 loses 13% at
  a distance of 5, and 73% at 50.
- **No point is moved or added, and no outline, region or hole is lost.** An outline keeps its first
  and last points. The gaps aren't thinned, and nor are a region's stretches along them or the edge.
- **Every address is drawn in the same band as before.** The model's calls, `findings`, `misdrawn`,
  `known` and `coarse_cells` don't change either. An unfinished map is thinned too.
- **Points are dropped until no other can go.** One stays if an address needs it, or if its outline
  would otherwise collapse, lie along the map's edge, or touch or pass over an outline or a gap. So
  lines that are closer together than the distance keep more points.
- **It takes about 1 to 4 µs and 300 bytes for each unthinned point.** On the largest maps it took
  up to 6 µs a point, and the longest took 72 s, for 10 million points.

## What's proved
These hold for every request and every model, whenever `draw` returns. The claims are at the top of
`draw` in contours.stet, src/rules.stet defines those about outlines, and the steps are in
src/proofs/.

- A request is refused if its levels are out of order, a place has two different known values, or a
  number other than a known value is out of range or isn't finite. Otherwise it's refused only for a
  limit that's under the least reported.
- The library's function `ask` never calls the model past the limit, twice for one place, for a
  known place or for a refused request. `samples` is the number of those calls.
- A map is finished exactly when no cell is listed for the limit. If it isn't, the limit is all
  spent.
- An address's verdict follows from its own known or computed value, by the margin's rule in
  doubles. A close call names the nearest level, and `too_close` lists just those, once each and in
  order.
- Every outline closes, or ends where it says: on the map's edge or on the rim of one of `gaps`.
- Outlines for different levels never cross or touch, thinned or not.
- A region that isn't marked `is_cut_off` has an outline all the way around it, and around each
  hole.
- Cells never overlap, and each side of one is on the map's edge or is a whole side of another.
- Unthinned outlines pass through just the cells that aren't gaps and have corners on both sides of
  their level.
- A gap's cell that has a corner with a value is split as often as `depth` allows, or is in
  `coarse_cells`. If it has corners on both sides of a level, it's split that often or is listed for
  the limit.
- A level's thinned outlines use only its unthinned points, and pass within the distance of them
  all.
- From the same cells, a level's `unthinned_area` is exactly the `area` that no thinning gives.

## What's only tested
Everything else is only tested, on models with known answers and on hostile random ones. The proofs
say that the lines are sound, and not that they follow your model. They leave out:

- **Accuracy:** that cells cover the map, hold the model's values and are split where they should
  be, down to the finest size; how many samples that takes; and what a search depth saves.
- **Rounding:** that the doubles you get are exactly the proofs' positions, which are whole steps of
  2^-26 of a unit; and that the margin's billionth is enough for up to four decimal places.
- **Calls:** that only `ask` calls the model; the samples handed back; that stopping loses nothing;
  where a limit is spent; the least limit; and which problem and index a refusal names.
- **Outlines:** that one never meets itself or another for its level, and the cell that it ends on.
- **Regions:** the ground that regions and gaps cover; holes, parents, areas and `misdrawn`; and
  that a region marked `is_cut_off` follows its outlines, and really touches a gap or the edge.
- **Coarse cells:** the rest of their reasons and errors, and that each is listed once. So it's only
  tested that every cell which the limit stopped is listed, and a finished map has nothing left to
  do.
- **Thinning:** how a distance is measured; that a point stays near its own outline; that ends,
  order, outlines, regions, holes and addresses' bands are kept; that lines stay clear of gaps; that
  no other point can go; and that the calls, the cells and the rest of the map don't change.

## What's checked on every call
A region's boundary closes, and has one outer ring. A cell is split at exactly the middle of its
side, and a side that's crossed has room for every level. A limit that was accepted has a call left
for each address, corner and center, which is what keeps those calls within it. If a check fails,
the library stops the process, as it does if memory runs out or its own arithmetic overflows.
`contours_TRY`, in contours_rt.h, turns those into a status. It isn't proved that this never
happens, or that `draw` always finishes.
