#!/bin/sh
# Builds the library for C, and runs the C tests and the demo. It runs in the package's folder.
set -eu

stet build --lib c contours.stet -o dist/c

compile() {
  cc -O2 -Wall -Wextra -Werror -iquote dist/c "hosts/c/$1.c" dist/c/contours_rt.c \
    dist/c/libcontours.a -pthread -lm -o "dist/$1"
}

compile test_contours
dist/test_contours

compile noise_map
dist/noise_map dist/map.svg > dist/report.txt
diff hosts/c/noise_map.expected dist/report.txt
grep -q '</svg>' dist/map.svg
