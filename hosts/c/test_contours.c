// Tests the library through its C header.
#include "contours.h"

#include <math.h>
#include <stdio.h>
#include <stdlib.h>
#include <string.h>

#define COUNT(array) (sizeof(array) / sizeof(array)[0])
#define CHECK(condition) check(condition, #condition, __LINE__)

static void check(bool holds, const char *text, int line) {
  if (holds) return;
  fprintf(stderr, "test_contours.c:%d: failed: %s\n", line, text);
  exit(1);
}

static const contours_Grid hundred = {.spacing = 25, .columns = 4, .rows = 4};

// Rises by 1 dB for each metre east, and counts its calls.
static double ramp(void *calls, const contours_Point *point) {
  ++*(int64_t *)calls;
  return point->y < 0 ? NAN : point->x;
}

static void test_addresses(void) {
  const double levels[] = {55, 65};
  const contours_Point homes[] = {{60, 1}, {65.25, 1}, {60, -1}, {60, 1}};
  contours_Request request = {
      .grid = hundred,
      .levels = {levels, COUNT(levels)},
      .addresses = {homes, COUNT(homes)},
      .margin = 0.5,
  };

  int64_t calls = 0;
  contours_NoiseMapOrProblem result = contours_draw(&request, ramp, &calls);
  CHECK(result.kind == contours_NoiseMapOrProblem_ok);

  const contours_Finding *findings = result.ok.findings.data;
  CHECK(result.ok.findings.size == 4 && result.ok.samples == calls);
  CHECK(findings[0].verdict.kind == contours_Verdict_band && findings[0].verdict.band == 1);
  CHECK(findings[1].verdict.kind == contours_Verdict_too_close && findings[1].verdict.too_close == 1);
  CHECK(findings[1].value == 65.25);
  CHECK(findings[2].verdict.kind == contours_Verdict_no_value);
  CHECK(result.ok.too_close.size == 1 && result.ok.too_close.data[0] == 1);
  contours_drop_NoiseMap(&result.ok);
}

static void test_slope(void) {
  const double levels[] = {55, 65};
  contours_Request request = {.grid = hundred, .levels = {levels, COUNT(levels)}};

  int64_t calls = 0;
  contours_NoiseMapOrProblem result = contours_draw(&request, ramp, &calls);
  CHECK(result.kind == contours_NoiseMapOrProblem_ok && result.ok.contours.size == 2);

  const contours_Contour *upper = &result.ok.contours.data[1];
  CHECK(upper->level == 65 && fabs(upper->area - 3500) < 1e-4);
  CHECK(upper->outlines.size == 1 && upper->outlines.data[0].start == contours_End_map_edge);
  CHECK(upper->regions.size == 1 && upper->regions.data[0].parent.is_some);
  contours_drop_NoiseMap(&result.ok);
}

static void test_refusal(void) {
  contours_Request request = {.grid = hundred, .margin = -1};

  int64_t calls = 0;
  contours_NoiseMapOrProblem result = contours_draw(&request, ramp, &calls);
  CHECK(result.kind == contours_NoiseMapOrProblem_failed && calls == 0);
  CHECK(result.failed.kind == contours_Problem_bad_margin);

  const char *expected = "margin must be finite and not negative";
  contours_Text text = contours_describe(&result.failed);
  CHECK(text.size == strlen(expected) && memcmp(text.data, expected, text.size) == 0);
  contours_drop_Text(&text);
}

int main(void) {
  test_addresses();
  test_slope();
  test_refusal();
  puts("C tests passed");
}
