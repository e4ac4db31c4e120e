#!/bin/sh
# Tests the maps that the program saves, and that a bad option saves none.
. "$(dirname "$0")/helpers.sh"

site='--lat 52 --lon 13'

skipmap $site -f 14 --lumpiness 0 -o smooth.ppm > out
test "$(grep -c ' 1127 km$' out)" = 8
expect_ppm smooth.ppm 800 800

# The work is spread over threads, which mustn't change the picture.
skipmap $site -f 18.1 -o first.ppm > out
skipmap $site -f 18.1 -o second.ppm > out
cmp first.ppm second.ppm

# The map from README.md's example, without its grid, is the same in every build.
skipmap $berlin -o map.ppm > out
expect_ppm map.ppm 800 800
expect_map '2313645535 1920015'

# Eastward, the signal only lands in the last kilometer before the horizon.
expect_text --lat 52.5 --lon 13.4 -f 25.8 --seed 96 --size 100 <<END
$(table 3331 never 3758 2915 2163 3246 never never)
$(legend)
END
expect_map '3990186086 30015'

# A poster of the whole earth, and the widest and tallest maps.
skipmap $site -f 21.2 --max-hops 12 --range 20016 --size 3000x2000 -o poster.ppm > out
expect_ppm poster.ppm 3000 2000
skipmap $site -f 14 --range 1 --size 1000000x1 -o wide.ppm > out
expect_ppm wide.ppm 1000000 1
skipmap $site -f 14 --size 1x1000000 -o tall.ppm > out
expect_ppm tall.ppm 1 1000000

# A bad option saves nothing.
for options in '-f nan' '-f 14 --size 5x0'; do
  expect_exit 2 "$site $options -o map.ppm > out 2> err"
  test ! -e map.ppm
done

expect_exit 2 "$berlin --max-hops 13 -o map.ppm > out 2> err"
test ! -e map.ppm
test ! -s out
grep -q -e --max-hops err
