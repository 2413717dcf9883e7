# contours
A library for C programs that traces lines of equal noise through a model that's slow to compute.
It samples a coarse grid, and then takes more samples only near the levels, the addresses and any
gaps. It returns outlines, nested regions with their holes and areas, and a verdict for each address.

## Trying it
    stet release contours.stet --lib c -o dist/c
    cc -O2 -iquote dist/c hosts/c/noise_map.c dist/c/contours_rt.c dist/c/libcontours.a -pthread -lm -o dist/noise_map
    dist/noise_map dist/map.svg

That demo prints a report on a made-up airport and draws its map. It calls the model about 6,300
times, where a full grid of its finest cells has 960,000 points.

## Calling it
```c
#include "contours.h"
#include <math.h>
#include <stdio.h>

// Your model. Return NaN where it has no answer.
static double noise_at(void *context, const contours_Point *point) {
  return 120 - 20 * log10(hypot(point->x, point->y));
}

int main(void) {
  const double levels[] = {55, 65};
  const contours_Point homes[] = {{900, 200}, {560, 30}};
  contours_Request request = {
      .grid = {.west = -3000, .south = -3000, .spacing = 500, .columns = 12, .rows = 12},
      .levels = {levels, 2},
      .depth = 6,        // The finest cells are 500 m / 2^6 across.
      .tolerance = 0.1,  // Stop splitting where lines are good to about 0.1 dB.
      .search_depth = {.is_some = true, .value = 3},  // Halve at most 3 times to look for a line.
      .addresses = {homes, 2},
      .address_depth = 2,  // Halve the cells around each address at least twice.
      .margin = 0.5,       // Within 0.5 dB of a level is too close to call.
  };

  contours_NoiseMapOrProblem result = contours_draw(&request, noise_at, NULL);
  if (result.kind != contours_NoiseMapOrProblem_ok) return 1;  // contours_describe says why.

  printf("%.2f km2 reaches 65 dB\n", result.ok.contours.data[1].area / 1e6);
  for (size_t i = 0; i < result.ok.too_close.size; i++) {
    printf("address %d is too close to call\n", (int)result.ok.too_close.data[i]);
  }

  contours_drop_NoiseMap(&result.ok);
}
```
The header, dist/c/contours.h, describes every field. A map has:

| Field | What it holds |
|-|-|
| `contours` | For each level, its `outlines` (the lines), its `regions` (the ground that's at least that loud) and their total `area`. A region has an outer ring, holes, an area, and the region of the level below that it lies in. |
| `gaps` | The regions where nothing is drawn, because the model returned NaN. |
| `findings` | Each address's own value, and its verdict: a band, too close to call, or no value. |
| `too_close` | The addresses that are within `margin` of a level. |
| `misdrawn` | The addresses that even the finest cells draw in the wrong band. Trust their findings. |
| `samples` | How many times the model was called. |

- **Use flat coordinates,** such as UTM metres. The grid's corner and spacing are whole numbers,
  and it has to stay within 100,000,000 of the origin. There can be 1,000 levels, and `depth` can be
  16. These limits let every point be an exact double, so rounding can't make lines cross.
- **Choose a spacing that's no larger than the smallest feature you care about.** A loud spot or a
  gap that lies between samples can be missed unless it has an address in it. For the same reason,
  `tolerance` is an estimate and not a bound.
- **A tolerance of 0 splits every cell on a line to the full depth,** which can take many samples.
- **Give a search depth if your model has gaps, cliffs or infinite ground,** as `log10(0)` is.
  Without one their rims are split to the full depth, and each step of `depth` doubles those samples.
- **The library itself takes about 5 µs and 1 KB for each sample.** Each level adds about 0.5 µs, so
  1,000 levels take 100 times as long. The model is called on your thread, which should have 72 KB
  of stack to spare, as well as what the model needs.

## Choosing a search depth
`search_depth` says how finely to look where no line has been found. It's counted as `depth` is, and
runs from 0 to `depth`. A cell with corners on both sides of a level is still split up to `depth`,
and so are those that addresses need. Leaving it out, or zeroed in C, is the same as giving `depth`.
To give one from C, set `is_some` as well as `value`.

Choose it so that `spacing / 2^search_depth` is about the smallest loud spot that you need to find,
or the widest strip that you can lose beside a gap. 2 or 3 is a good start. Lowering it never adds
a sample, but a small one has costs:

- **A gap is drawn wider, so a region beside it loses area.** The rim can be out by a whole cell of
  that size, and a line that lies within those cells can be hidden. Where an outline runs into the
  gap, it's still followed to one of the finest cells.
- **A small loud spot is more easily missed,** and so is the narrow tip of a lobe, since a cell that's
  only near a level isn't split past it. An address in the spot still uncovers it.

Here's the example's model with no addresses, at depth 10, and with no answer over a sea:

| `search_depth` | Samples, if the sea is far from the lines | If the lines run into it | km² at 55 dB then |
|-|-:|-:|-:|
| 0 | 549 | 911 | 5.74 |
| 2 | 732 | 1,026 | 5.86 |
| 4 | 1,857 | 1,943 | 5.96 |
| 6 | 4,420 | 4,978 | 6.01 |
| none | 61,485 | 69,837 | 6.02 |

## What's proved
These hold for every request and every model, whenever `draw` returns. The claims are at the top of
`draw` in contours.stet, src/rules.stet defines those about outlines, and the steps are in src/proofs/.

- **No place is computed twice in one map,** `samples` is the number of calls, and a refused request
  makes none. The proof counts the calls of one function, `ask`, which is proved to call the model
  once and return its answer. That no other code calls the model is only tested.
- **An address's value is what the model returned for that address,** and its verdict follows from
  that value. It's too close to call exactly when it's within the margin of a level, and then the
  nearest level is named. `too_close` lists just those addresses, each once and in order. A distance
  from a level is what subtracting two doubles gives.
- **Every outline closes, or ends where it says:** on the map's edge, or on the boundary of one of
  the map's `gaps`.
- **A gap's cell that a line runs into is split as often as `depth` allows,** whatever the search
  depth. That's any with a side whose ends are on both sides of a level. That an outline's end is on
  such a cell, and that the cell is then of the finest size, is only tested.
- **Outlines for different levels never cross or touch.** That an outline never meets itself, or
  another for the same level, is only tested.
- **No outline goes missing.** If a cell isn't a gap and has corners on both sides of a level, its
  line is in one of that level's outlines, and the outlines have nothing but such lines. The cells
  never overlap, and each side of one is on the map's edge or is a whole side of another.
- **A region that isn't marked `is_cut_off` has an outline all the way around it,** and around each
  of its holes. That one which is marked really touches a gap or the edge is only tested.
- **A request is refused exactly when** it breaks one of the limits, has levels out of order, or has
  a number that's not finite or is out of its range.

The proofs about outlines stop in two places. They're about positions in whole steps of 2^-26 of a
unit, and it's only tested that the doubles you get are exactly those. And they say that the lines
are sound, not that they follow your model. That the cells cover the map, have the model's values at
their corners and are split where they should be is only tested.

## What's checked on every call
A region's boundary closes, and has one outer ring. A cell is split at exactly the middle of its
side, and a side that's crossed has room for every level. If not, the library stops the process, as
it does if memory runs out or its own arithmetic overflows. `contours_TRY`, in contours_rt.h, turns
those into a status. It isn't proved that this never happens, or that `draw` always finishes.

## What's only tested
Besides what's named above: which ground each region and gap covers, holes, parents, areas,
`misdrawn`, accuracy, the number of samples and what a search depth saves.

tests/rules.tests draws random models that have ties, infinities and gaps, at random search depths,
and checks rules 1 to 9 in NOTES.md with exact geometry of its own. Its maps go to depth 16 around a
patch of random values, or have up to 40 levels, and their addresses can be any doubles. One more
has 1,000 levels in the smallest cell. Accuracy and the number of samples are tested on models with
known answers, and tests/search_depth.tests has those for seas and cliffs.
tests/sampling.tests draws random hills, ridges and coasts, and checks that lines and addresses get
the cells that they're promised, and that mirroring, ties and the addresses' order don't change
them. It also checks rule 10, that a lower search depth samples no new place.
hosts/c/test_contours.c tests the C interface, with up to 200,000 addresses and 1,000 levels, and
times a long street that's listed from each end.
