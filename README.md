# contours
A library for C programs that traces lines of equal noise through a model that's slow to compute.
It samples a coarse grid, and then takes more samples only near the levels, the addresses and any
gaps. It returns outlines, nested regions with their holes and areas, and a verdict for each address.

## Trying it
    stet release contours.stet --lib c -o dist/c
    cc -O2 -iquote dist/c hosts/c/noise_map.c dist/c/contours_rt.c dist/c/libcontours.a -pthread -lm -o dist/noise_map
    dist/noise_map dist/map.svg

That demo prints a report on a made-up airport and draws its map. It calls the model about 6,300
times, where a full grid of its finest cells has 960,000 points.

## Calling it
```c
#include "contours.h"
#include <math.h>
#include <stdio.h>

// Your model. Return NaN where it has no answer.
static double noise_at(void *context, const contours_Point *point) {
  return 120 - 20 * log10(hypot(point->x, point->y));
}

int main(void) {
  const double levels[] = {55, 65};
  const contours_Point homes[] = {{900, 200}, {560, 30}};
  contours_Request request = {
      .grid = {.west = -3000, .south = -3000, .spacing = 500, .columns = 12, .rows = 12},
      .levels = {levels, 2},
      .depth = 6,        // The finest cells are 500 m / 2^6 across.
      .tolerance = 0.1,  // Stop splitting where lines are good to about 0.1 dB.
      .addresses = {homes, 2},
      .address_depth = 2,  // Halve the cells around each address at least twice.
      .margin = 0.5,       // Within 0.5 dB of a level is too close to call.
  };

  contours_NoiseMapOrProblem result = contours_draw(&request, noise_at, NULL);
  if (result.kind != contours_NoiseMapOrProblem_ok) return 1;  // contours_describe says why.

  printf("%.2f km2 reaches 65 dB\n", result.ok.contours.data[1].area / 1e6);
  for (size_t i = 0; i < result.ok.too_close.size; i++) {
    printf("address %d is too close to call\n", (int)result.ok.too_close.data[i]);
  }

  contours_drop_NoiseMap(&result.ok);
}
```
The header, dist/c/contours.h, describes every field. A map has:

| Field | What it holds |
|-|-|
| `contours` | For each level, its `outlines` (the lines), its `regions` (the ground that's at least that loud) and their total `area`. A region has an outer ring, holes, an area, and the region of the level below that it lies in. |
| `gaps` | The regions where nothing is drawn, because the model returned NaN. |
| `findings` | Each address's own value, and its verdict: a band, too close to call, or no value. |
| `too_close` | The addresses that are within `margin` of a level. |
| `misdrawn` | The addresses that even the finest cells draw in the wrong band. Trust their findings. |
| `samples` | How many times the model was called. |

- **Use flat coordinates,** such as UTM metres. The grid's corner and spacing are whole numbers,
  and it has to stay within 100,000,000 of the origin. There can be 1,000 levels, and `depth` can be
  16. These limits let every point be an exact double, so rounding can't make lines cross.
- **Choose a spacing that's no larger than the smallest feature you care about.** A loud spot or a
  gap that lies between samples is missed unless it has an address in it. For the same reason,
  `tolerance` is an estimate and not a bound.
- **A tolerance of 0 splits every cell on a line to the full depth,** which can take many samples.
- **The library itself takes about 5 µs and 1 KB for each sample,** and more time with hundreds of
  levels. The model is called on your thread, which should have 1.1 MB of stack to spare.

## What's proved
- An address's verdict follows from the value that was sampled at that address. It's listed as too
  close to call exactly when that value is within the margin of a level.
- A request is refused exactly when it breaks one of the limits, has levels out of order, or has a
  number that's not finite or is out of its range.
- The store of samples calls the model once for a place that's new, never for one that it has, and
  forgets nothing. That every sample of a map goes through one such store is only tested.
- The distance along a cell's side at which a line crosses is strictly between the corners, and is
  strictly nearer to the louder one for a higher level. That the outlines built from those distances
  never cross or touch is only tested.

## What's checked on every call
A region's boundary closes, and has one outer ring. If not, the library stops the process, as it
does if memory runs out or its own arithmetic overflows. `contours_TRY`, in contours_rt.h, turns
those into a status.

## What's only tested
tests/rules.tests draws random models that have ties, infinities and gaps, and checks with exact
geometry of its own that outlines close or end at the edge or a gap, that they never meet, and that
regions, holes, parents, areas and `misdrawn` are right. Accuracy and the number of samples are
tested on models with known answers. hosts/c/test_contours.c tests the C interface, with up to
200,000 addresses and 1,000 levels.
