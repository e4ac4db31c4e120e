#!/bin/sh
# Tests the output and exit codes of the built program, $PROGRAM. It runs in an empty folder.
set -eu

expect_exit() {
  expected=$1
  shift
  code=0
  "$PROGRAM" --lat 52 --lon 13 "$@" > out 2> err || code=$?
  [ "$code" = "$expected" ] || { echo "$*: exit code $code, not $expected: $(cat err)"; exit 1; }
}

expect_ppm() {
  printf 'P6\n%s %s\n255\n' "$2" "$3" > header
  head -n 3 "$1" | cmp - header
  test "$(wc -c < "$1")" -eq $(($(wc -c < header) + 3 * $2 * $3))
}

expect_exit 0 -f 14 --lumpiness 0 -o smooth.ppm
test "$(grep -c ' 1127 km$' out)" = 8
expect_ppm smooth.ppm 800 800

# The work is spread over threads, which mustn't change the picture.
expect_exit 0 -f 18.1 -o first.ppm
expect_exit 0 -f 18.1 -o second.ppm
cmp first.ppm second.ppm

# The map from README.md's example, without its grid, is the same in every build.
"$PROGRAM" --lat 52.5 --lon 13.4 -f 18.1 -o berlin.ppm > out
expect_ppm berlin.ppm 800 800
[ "$(cksum < berlin.ppm)" = '2313645535 1920015' ] || { echo "the example's map has changed"; exit 1; }

# A poster of the whole earth, and the widest and tallest maps.
expect_exit 0 -f 21.2 --max-hops 12 --range 20016 --size 3000x2000 -o poster.ppm
expect_ppm poster.ppm 3000 2000
expect_exit 0 -f 14 --range 1 --size 1000000x1 -o wide.ppm
expect_ppm wide.ppm 1000000 1
expect_exit 0 -f 14 --size 1x1000000 -o tall.ppm
expect_ppm tall.ppm 1 1000000

expect_exit 2 -f nan -o refused.ppm
expect_exit 2 -f 14 --size 5x0 -o refused.ppm
test ! -e refused.ppm

# If the image goes to standard output, as a file or a pipe, the text mustn't follow it there.
expect_exit 0 -f 14 --size 3x2 -o /dev/stdout
expect_ppm out 3 2
grep -q 'Skip distance' err
"$PROGRAM" --lat 52 --lon 13 -f 14 --size 3x2 -o /dev/stdout 2> err | cat > piped.ppm
cmp out piped.ppm

# Nor may it get there by way of standard error.
for stream in /dev/stdout /dev/stderr; do
  "$PROGRAM" --lat 52 --lon 13 -f 14 --size 3x2 -o $stream > merged.ppm 2>&1
  cmp merged.ppm piped.ppm
  "$PROGRAM" --lat 52 --lon 13 -f 14 --size 3x2 -o $stream 2>&1 | cat > merged.ppm
  cmp merged.ppm piped.ppm
done

# If only standard error has the image, the text is printed as usual.
expect_exit 0 -f 14 --size 3x2 -o /dev/stderr
cmp err piped.ppm
grep -q 'Skip distance' out
