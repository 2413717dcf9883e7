// Tests the library through its C header.
#include "contours.h"

#include <math.h>
#include <stdio.h>
#include <stdlib.h>
#include <string.h>
#include <time.h>

#define COUNT(array) (sizeof(array) / sizeof(array)[0])
#define CHECK(condition) check(condition, #condition, __LINE__)

static void check(bool holds, const char *text, int line) {
  if (holds) return;
  fprintf(stderr, "test_contours.c:%d: failed: %s\n", line, text);
  exit(1);
}

static const contours_Grid hundred = {.spacing = 25, .columns = 4, .rows = 4};

// Rises by 1 dB for each metre east, and counts its calls.
static double ramp(void *calls, const contours_Point *point) {
  ++*(int64_t *)calls;
  return point->y < 0 ? NAN : point->x;
}

static void test_addresses(void) {
  const double levels[] = {55, 65};
  const contours_Point homes[] = {{60, 1}, {65.25, 1}, {60, -1}, {60, 1}};
  contours_Request request = {
      .grid = hundred,
      .levels = {levels, COUNT(levels)},
      .addresses = {homes, COUNT(homes)},
      .margin = 0.5,
  };

  int64_t calls = 0;
  contours_NoiseMapOrProblem result = contours_draw(&request, ramp, &calls);
  CHECK(result.kind == contours_NoiseMapOrProblem_ok);

  const contours_Finding *findings = result.ok.findings.data;
  CHECK(result.ok.findings.size == 4 && result.ok.samples == calls);
  CHECK(findings[0].verdict.kind == contours_Verdict_band && findings[0].verdict.band == 1);
  CHECK(findings[1].verdict.kind == contours_Verdict_too_close && findings[1].verdict.too_close == 1);
  CHECK(findings[1].value == 65.25);
  CHECK(findings[2].verdict.kind == contours_Verdict_no_value);
  CHECK(result.ok.too_close.size == 1 && result.ok.too_close.data[0] == 1);
  contours_drop_NoiseMap(&result.ok);
}

static void test_slope(void) {
  const double levels[] = {55, 65};
  contours_Request request = {.grid = hundred, .levels = {levels, COUNT(levels)}};

  int64_t calls = 0;
  contours_NoiseMapOrProblem result = contours_draw(&request, ramp, &calls);
  CHECK(result.kind == contours_NoiseMapOrProblem_ok && result.ok.contours.size == 2);

  const contours_Contour *upper = &result.ok.contours.data[1];
  CHECK(upper->level == 65 && fabs(upper->area - 3500) < 1e-4);
  CHECK(upper->outlines.size == 1 && upper->outlines.data[0].start == contours_End_map_edge);
  CHECK(upper->regions.size == 1 && upper->regions.data[0].parent.is_some);
  contours_drop_NoiseMap(&result.ok);
}

static void test_refusal(void) {
  contours_Request request = {.grid = hundred, .margin = -1};

  int64_t calls = 0;
  contours_NoiseMapOrProblem result = contours_draw(&request, ramp, &calls);
  CHECK(result.kind == contours_NoiseMapOrProblem_failed && calls == 0);
  CHECK(result.failed.kind == contours_Problem_bad_margin);

  const char *expected = "margin must be finite and not negative";
  contours_Text text = contours_describe(&result.failed);
  CHECK(text.size == strlen(expected) && memcmp(text.data, expected, text.size) == 0);
  contours_drop_Text(&text);
}

static void test_bad_search_depth(void) {
  contours_Request request = {
      .grid = hundred, .depth = 10, .search_depth = {.is_some = true, .value = 11}};

  int64_t calls = 0;
  contours_NoiseMapOrProblem result = contours_draw(&request, ramp, &calls);
  CHECK(result.kind == contours_NoiseMapOrProblem_failed && calls == 0);
  CHECK(result.failed.kind == contours_Problem_bad_search_depth);
}

static void test_bad_thinning_distance(void) {
  contours_Request request = {.grid = hundred, .thinning_distance = NAN};

  int64_t calls = 0;
  contours_NoiseMapOrProblem result = contours_draw(&request, ramp, &calls);
  CHECK(result.kind == contours_NoiseMapOrProblem_failed && calls == 0);
  CHECK(result.failed.kind == contours_Problem_bad_thinning_distance);
}

static void test_bad_known_sample_and_limit(void) {
  const contours_Sample known[] = {{{0, 5}, 70}, {{1, 1}, NAN}, {{1, 1}, -NAN}, {{-0.0, 5}, 71}};
  contours_Request request = {
      .grid = {-100000000, -100000000, 1, 200000000, 200000000},
      .depth = 1,
      .known = {known, COUNT(known)},
      .limit = {.is_some = true, .value = 0},
  };

  int64_t calls = 0;
  contours_NoiseMapOrProblem result = contours_draw(&request, ramp, &calls);
  CHECK(result.kind == contours_NoiseMapOrProblem_failed);
  CHECK(result.failed.kind == contours_Problem_bad_known_sample);
  CHECK(result.failed.bad_known_sample == 3);

  request.known.size = 0;
  result = contours_draw(&request, ramp, &calls);
  CHECK(result.kind == contours_NoiseMapOrProblem_failed && calls == 0);
  CHECK(result.failed.kind == contours_Problem_limit_too_small);
  CHECK(result.failed.limit_too_small == 80000000400000001);
}

// ---- Large maps ----

// A model that keeps every point that it's asked about.
typedef struct {
  double (*noise)(contours_Point);
  contours_Point *asked;
  size_t size, capacity;
} Recorder;

static double record(void *context, const contours_Point *point) {
  Recorder *recorder = context;
  if (recorder->size == recorder->capacity) {
    recorder->capacity = 2 * recorder->capacity + 1;
    recorder->asked = realloc(recorder->asked, recorder->capacity * sizeof *point);
    CHECK(recorder->asked != NULL);
  }

  recorder->asked[recorder->size++] = *point;
  return recorder->noise(*point);
}

static int compare_points(const void *first, const void *second) {
  const contours_Point *a = first, *b = second;
  return a->x != b->x ? (a->x > b->x) - (a->x < b->x) : (a->y > b->y) - (a->y < b->y);
}

// Draws a map, and checks that no point was computed twice.
static contours_NoiseMap draw_recorded(const contours_Request *request,
                                       double (*noise)(contours_Point)) {
  Recorder recorder = {.noise = noise};
  contours_NoiseMapOrProblem result = contours_draw(request, record, &recorder);
  CHECK(result.kind == contours_NoiseMapOrProblem_ok);
  CHECK(result.ok.samples == (int64_t)recorder.size);

  qsort(recorder.asked, recorder.size, sizeof *recorder.asked, compare_points);
  for (size_t i = 1; i < recorder.size; i++) {
    CHECK(compare_points(&recorder.asked[i - 1], &recorder.asked[i]) != 0);
  }

  free(recorder.asked);
  return result.ok;
}

static const contours_Grid airport_grid = {
    .west = -3000, .south = -3000, .spacing = 500, .columns = 12, .rows = 12};

static double airport(contours_Point point) { return 120 - 20 * log10(hypot(point.x, point.y)); }

// The model has no answer over a sea that's far from every line.
static double with_far_sea(contours_Point point) { return point.y < -2600 ? NAN : airport(point); }

static int64_t samples_with_far_sea(const contours_Request *request) {
  contours_NoiseMap map = draw_recorded(request, with_far_sea);
  int64_t samples = map.samples;
  contours_drop_NoiseMap(&map);
  return samples;
}

static void test_search_depth(void) {
  const double levels[] = {55, 65};
  contours_Request request = {
      .grid = airport_grid,
      .levels = {levels, COUNT(levels)},
      .depth = 10,
      .tolerance = 0.1,
  };

  // A field that's left zeroed gives no search depth, which isn't the same as one of 0.
  CHECK(samples_with_far_sea(&request) == 61485);
  request.search_depth = (contours_IntOrNone){.is_some = true, .value = 0};
  CHECK(samples_with_far_sea(&request) == 549);

  // So more depth costs nothing at the sea. Without a search depth, this would take 5 million.
  request.depth = contours_max_depth;
  CHECK(samples_with_far_sea(&request) == 549);
}

static void test_coarse_gap(void) {
  contours_Request request = {
      .grid = airport_grid,
      .depth = 10,
      .search_depth = {.is_some = true, .value = 0},
  };

  // Each square along the sea is cut into four cells, and three have a corner in it.
  contours_NoiseMap map = draw_recorded(&request, with_far_sea);
  CHECK(map.is_finished && map.coarse_cells.size == 12 * 3);
  for (size_t i = 0; i < map.coarse_cells.size; i++) {
    CHECK(map.coarse_cells.data[i].reason == contours_Reason_search_depth);
    CHECK(map.coarse_cells.data[i].error == INFINITY);
  }

  contours_drop_NoiseMap(&map);
}

static void test_carrying_on(void) {
  const double levels[] = {55, 65};
  contours_Request request = {
      .grid = airport_grid,
      .levels = {levels, COUNT(levels)},
      .depth = 10,
      .tolerance = 0.1,
  };

  // A field that's left zeroed gives no limit.
  contours_NoiseMap whole = draw_recorded(&request, with_far_sea);
  CHECK(whole.is_finished && whole.known.size == 61485);

  request.limit = (contours_IntOrNone){.is_some = true, .value = 10000};
  contours_NoiseMap map = draw_recorded(&request, with_far_sea);
  for (int i = 0; i < 6; i++) {
    CHECK(!map.is_finished && map.samples == 10000);
    CHECK(map.coarse_cells.size > 0 && map.coarse_cells.data[0].reason == contours_Reason_limit);

    request.known = (contours_SampleSlice){map.known.data, map.known.size};
    contours_NoiseMap next = draw_recorded(&request, with_far_sea);
    contours_drop_NoiseMap(&map);
    map = next;
  }

  CHECK(map.is_finished && map.samples == 1485 && map.known.size == whole.known.size);
  for (size_t i = 0; i < COUNT(levels); i++) {
    contours_PointList a = map.contours.data[i].outlines.data[0].points;
    contours_PointList b = whole.contours.data[i].outlines.data[0].points;
    CHECK(a.size == b.size && memcmp(a.data, b.data, a.size * sizeof *a.data) == 0);
  }

  contours_drop_NoiseMap(&map);
  contours_drop_NoiseMap(&whole);
}

static const contours_Grid city = {
    .west = -20000, .south = -20000, .spacing = 500, .columns = 80, .rows = 80};

static double cone(contours_Point point) { return 100 - hypot(point.x, point.y) / 200; }

static void test_most_levels(void) {
  static double levels[contours_max_levels];
  for (size_t i = 0; i < COUNT(levels); i++) levels[i] = 5 + 0.09 * i;
  contours_Request request = {
      .grid = city,
      .levels = {levels, COUNT(levels)},
      .depth = contours_max_depth,
      .tolerance = 0.02,
  };

  contours_NoiseMap map = draw_recorded(&request, cone);
  for (size_t i = 0; i < COUNT(levels); i++) {
    const contours_Contour *contour = &map.contours.data[i];
    double radius = sqrt(contour->area / M_PI);
    CHECK(contour->outlines.size == 1 && contour->outlines.data[0].start == contours_End_closed);
    CHECK(fabs(cone((contours_Point){radius, 0}) - levels[i]) < request.tolerance);
  }

  contours_drop_NoiseMap(&map);
}

// Rings that are 1 km apart.
static double ripples(contours_Point point) {
  return 60 + 10 * cos(hypot(point.x, point.y) * 2 * M_PI / 1000);
}

static void test_whole_city(void) {
  static contours_Point homes[200000];
  for (size_t i = 0; i < COUNT(homes); i++) {
    homes[i] = (contours_Point){fmod(i * 7919.31, 40000) - 20000, i * 0.2 - 20000};
  }

  const double levels[] = {55, 65};
  contours_Request request = {
      .grid = city,
      .levels = {levels, COUNT(levels)},
      .depth = 8,
      .tolerance = 0.25,
      .addresses = {homes, COUNT(homes)},
      .address_depth = 2,
      .margin = 0.5,
  };

  contours_NoiseMap map = draw_recorded(&request, ripples);
  size_t close = 0;
  for (size_t i = 0; i < COUNT(homes); i++) {
    double value = ripples(homes[i]);
    contours_Finding finding = map.findings.data[i];
    CHECK(finding.value == value);
    if (fmin(fabs(value - 55), fabs(value - 65)) - 0.5 <= 0.5 / 1e9) {
      CHECK(close < map.too_close.size && map.too_close.data[close++] == (int64_t)i);
    } else {
      CHECK(finding.verdict.kind == contours_Verdict_band);
      CHECK(finding.verdict.band == (value >= 55) + (value >= 65));
    }
  }

  CHECK(close == map.too_close.size && map.misdrawn.size == 0);

  // A disc and 19 rings fit inside the map.
  size_t whole = 0, holes = 0;
  contours_RegionList regions = map.contours.data[1].regions;
  for (size_t i = 0; i < regions.size; i++) {
    if (regions.data[i].is_cut_off) continue;
    whole += 1;
    holes += regions.data[i].holes.size;
  }

  CHECK(whole == 20 && holes == 19);
  contours_drop_NoiseMap(&map);
}

// A narrow road that's just over 55 dB. The grid only sees it where it joins the map's west edge.
static double road(contours_Point point) {
  return fabs(point.y - 16) < 0.5 || point.x < 1 ? 55.2 : 54.9;
}

// Each split for a home uncovers more of the road, which puts the next home on the wrong side.
static double seconds_for_street(bool is_listed_from_east) {
  static contours_Point homes[32000];
  for (size_t i = 0; i < COUNT(homes); i++) {
    homes[is_listed_from_east ? COUNT(homes) - 1 - i : i] = (contours_Point){i + 1.3, 17.3};
  }

  const double levels[] = {55};
  contours_Request request = {
      .grid = {.spacing = 64, .columns = 501, .rows = 1},
      .levels = {levels, COUNT(levels)},
      .depth = 6,
      .tolerance = 0.5,
      .addresses = {homes, COUNT(homes)},
  };

  clock_t start = clock();
  contours_NoiseMap map = draw_recorded(&request, road);
  double seconds = (double)(clock() - start) / CLOCKS_PER_SEC;

  // The road is followed all the way.
  CHECK(map.misdrawn.size == 0 && map.samples > 3 * (int64_t)COUNT(homes));
  contours_drop_NoiseMap(&map);
  return seconds;
}

static void test_long_street(void) {
  double from_west = seconds_for_street(false), from_east = seconds_for_street(true);
  CHECK(from_east < 10 * from_west && from_west < 10 * from_east);
}

// Returns how many points are left, and checks that thinning doesn't take far longer than drawing.
static size_t points_once_thinned(contours_Request request, double distance,
                                  double (*noise)(contours_Point)) {
  clock_t start = clock();
  contours_NoiseMap whole = draw_recorded(&request, noise);
  clock_t middle = clock();
  request.thinning_distance = distance;
  contours_NoiseMap map = draw_recorded(&request, noise);
  CHECK(clock() - middle < 15 * (middle - start) && map.samples == whole.samples);

  size_t points = 0;
  for (size_t i = 0; i < map.contours.size; i++) {
    CHECK(map.contours.data[i].outlines.size == 1);
    CHECK(map.contours.data[i].unthinned_area == whole.contours.data[i].area);
    points += map.contours.data[i].outlines.data[0].points.size;
  }

  contours_drop_NoiseMap(&map);
  contours_drop_NoiseMap(&whole);
  return points;
}

// Every level's line follows the same staircase, a tick from the next.
static double wall(contours_Point point) { return point.x + 0.618 * point.y > 3 ? INFINITY : 0; }

static void test_thinning(void) {
  static double levels[contours_max_levels];
  for (size_t i = 0; i < COUNT(levels); i++) levels[i] = 55 + 10 * i;
  contours_Request request = {
      .grid = airport_grid,
      .levels = {levels, 2},
      .depth = 10,
  };

  CHECK(points_once_thinned(request, 1, airport) <= 320);

  // One straight piece takes the place of 128,000 points.
  request.levels.size = 1;
  request.depth = 12;
  CHECK(points_once_thinned(request, 1, wall) == 2);

  request.levels.size = COUNT(levels);
  request.depth = 4;
  CHECK(points_once_thinned(request, 100, wall) == 2 * COUNT(levels));
}

int main(void) {
  test_addresses();
  test_slope();
  test_refusal();
  test_bad_search_depth();
  test_bad_thinning_distance();
  test_bad_known_sample_and_limit();
  test_search_depth();
  test_coarse_gap();
  test_carrying_on();
  test_most_levels();
  test_whole_city();
  test_long_street();
  test_thinning();
  puts("C tests passed");
}
