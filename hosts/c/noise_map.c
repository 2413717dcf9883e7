// Maps the noise around a made-up airport. It prints a report, and draws the map as an SVG file.
//
// Usage: noise_map MAP.svg
#include "contours.h"

#include <inttypes.h>
#include <math.h>
#include <stdio.h>

#define COUNT(array) (sizeof(array) / sizeof(array)[0])

// ---- The acoustic model. A real one goes here. Lengths are in metres. ----

typedef struct {
  double x, y;     // where the runway starts
  double heading;  // in radians, counterclockwise from east
  double turn;     // radians for each metre, once the aircraft is clear of the airport
  double climb;    // metres up for each metre along
  double decibels; // what each stretch of the route adds at 100 m
} Route;

static const Route routes[] = {
    {-1500, 0, 0, 0.00016, 0.075, 64},
    {1500, 0, M_PI, 0, 0.052, 62},
    {-700, 900, -0.95, -0.0002, 0.09, 60},
};

static double noise_at(void *context, const contours_Point *point) {
  (void)context;

  // There's no terrain data for the quarry.
  if (hypot(point->x + 5200, point->y - 900) < 650) return NAN;

  const double step = 50;
  double energy = 0;
  for (size_t i = 0; i < COUNT(routes); i++) {
    Route plane = routes[i];
    for (double flown = 0; flown < 20000; flown += step) {
      double height = 40 + fmax(0, flown - 2000) * plane.climb;
      double distance = hypot(hypot(point->x - plane.x, point->y - plane.y), height);
      energy += pow(10, (plane.decibels - 20 * log10(distance / 100) - 0.002 * distance) / 10);

      if (flown > 3500) plane.heading += plane.turn * step;
      plane.x += step * cos(plane.heading);
      plane.y += step * sin(plane.heading);
    }
  }

  return 10 * log10(energy);
}

// ---- What the office wants to know ----

static const double levels[] = {55, 60, 65, 70};
static const char *const colors[COUNT(levels)] = {"#fee9a6", "#fdbf6f", "#f4793b", "#c7302b"};

static const char *const names[] = {
    "1 Mill Lane", "14 Church Road", "The school", "3 Station Close", "Quarry Cottage",
};
static const contours_Point homes[COUNT(names)] = {
    {-3000, -3500}, {3500, 500}, {-4000, -550}, {1450, -1500}, {-5100, 1200},
};

static const contours_Request request = {
    .grid = {.west = -9000, .south = -7000, .spacing = 1000, .columns = 18, .rows = 13},
    .levels = {levels, COUNT(levels)},
    .depth = 6,
    .tolerance = 0.1,
    .addresses = {homes, COUNT(homes)},
    .address_depth = 3,
    .margin = 0.5,
};

// ---- The report ----

static void print_finding(const char *name, contours_Finding finding) {
  printf("%-16s ", name);
  switch (finding.verdict.kind) {
  case contours_Verdict_no_value:
    puts("the model has no value");
    break;
  case contours_Verdict_too_close:
    printf("%.1f dB, too close to %g to call\n", finding.value, levels[finding.verdict.too_close]);
    break;
  case contours_Verdict_band:
    if (finding.verdict.band == 0) printf("%.1f dB, under %g\n", finding.value, levels[0]);
    else printf("%.1f dB, over %g\n", finding.value, levels[finding.verdict.band - 1]);
    break;
  }
}

static void print_report(const contours_NoiseMap *map) {
  for (size_t i = 0; i < map->contours.size; i++) {
    const contours_Contour *contour = &map->contours.data[i];
    bool is_cut_off = false;
    for (size_t j = 0; j < contour->regions.size; j++) {
      is_cut_off |= contour->regions.data[j].is_cut_off;
    }

    printf("%g dB: %.1f km2%s\n", contour->level, contour->unthinned_area / 1e6,
           is_cut_off ? " or more" : "");
  }

  for (size_t i = 0; i < map->findings.size; i++) print_finding(names[i], map->findings.data[i]);
  for (size_t i = 0; i < map->misdrawn.size; i++) {
    printf("The map is too coarse to show %s correctly.\n", names[map->misdrawn.data[i]]);
  }

  printf("The model was called %" PRId64 " times.\n", map->samples);
}

// ---- The picture. In SVG, y grows downward. ----

static void write_points(FILE *svg, contours_PointList points) {
  for (size_t i = 0; i < points.size; i++) {
    fprintf(svg, "%c%.1f %.1f", i == 0 ? 'M' : 'L', points.data[i].x, -points.data[i].y);
  }
}

static void write_regions(FILE *svg, contours_RegionList regions, const char *color) {
  for (size_t i = 0; i < regions.size; i++) {
    const contours_Region *region = &regions.data[i];
    fprintf(svg, "<path fill='%s' d='", color);
    write_points(svg, region->outer);
    for (size_t j = 0; j < region->holes.size; j++) write_points(svg, region->holes.data[j]);
    fputs("'/>\n", svg);
  }
}

static bool write_svg(const char *path, const contours_NoiseMap *map) {
  FILE *svg = fopen(path, "w");
  if (!svg) return false;

  contours_Grid grid = request.grid;
  int64_t width = grid.columns * grid.spacing, height = grid.rows * grid.spacing;
  fprintf(svg,
          "<svg xmlns='http://www.w3.org/2000/svg' font-family='sans-serif' font-size='260'"
          " viewBox='%" PRId64 " %" PRId64 " %" PRId64 " %" PRId64 "'>\n",
          grid.west, -grid.south - height, width, height);

  for (size_t i = 0; i < map->contours.size; i++) {
    const contours_Contour *contour = &map->contours.data[i];
    write_regions(svg, contour->regions, colors[i]);
    for (size_t j = 0; j < contour->outlines.size; j++) {
      fputs("<path fill='none' stroke='#663311' stroke-width='16' d='", svg);
      write_points(svg, contour->outlines.data[j].points);
      fputs("'/>\n", svg);
    }
  }

  write_regions(svg, map->gaps, "#cccccc");
  for (size_t i = 0; i < COUNT(homes); i++) {
    fprintf(svg, "<circle cx='%g' cy='%g' r='60'/>\n", homes[i].x, -homes[i].y);
    fprintf(svg, "<text x='%g' y='%g'>%s</text>\n", homes[i].x + 120, 90 - homes[i].y, names[i]);
  }

  fputs("</svg>\n", svg);
  bool is_written = !ferror(svg);
  return fclose(svg) == 0 && is_written;
}

int main(int argc, char **argv) {
  if (argc != 2) {
    fputs("usage: noise_map MAP.svg\n", stderr);
    return 2;
  }

  contours_NoiseMapOrProblem result = contours_draw(&request, noise_at, NULL);
  if (result.kind == contours_NoiseMapOrProblem_failed) {
    contours_Text why = contours_describe(&result.failed);
    fprintf(stderr, "%.*s\n", (int)why.size, why.data);
    contours_drop_Text(&why);
    return 1;
  }

  print_report(&result.ok);
  bool is_saved = write_svg(argv[1], &result.ok);
  if (!is_saved) perror(argv[1]);
  contours_drop_NoiseMap(&result.ok);
  return is_saved ? 0 : 1;
}
