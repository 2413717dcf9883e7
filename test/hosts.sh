#!/bin/sh
# Builds the library for C, and runs the C tests, the demo and README.md's example. It runs in the
# package's folder.
set -eu

stet build --lib c contours.stet -o dist/c

compile() {
  cc -O2 -Wall -Wextra -Werror -iquote dist/c "$1" dist/c/contours_rt.c \
    dist/c/libcontours.a -pthread -lm -o "dist/$(basename "$1" .c)"
}

compile hosts/c/test_contours.c
dist/test_contours

compile hosts/c/noise_map.c
dist/noise_map dist/map.svg > dist/report.txt
diff hosts/c/noise_map.expected dist/report.txt
grep -q '</svg>' dist/map.svg

# Prints README.md's first block of code in this language.
readme_block() {
  awk -v start='```'"$1" 'is_inside && $0 == "```" { exit } is_inside; $0 == start { is_inside = 1 }' README.md
}

readme_block c > dist/example.c
compile dist/example.c
dist/example > dist/example.txt
readme_block text | diff - dist/example.txt
