#!/bin/sh
# Tests --min-takeoff.
. "$(dirname "$0")/helpers.sh"

# A count that's too low keeps its line, and the receiver takes another hop.
expect_text $berlin --grid --min-takeoff 5 --to OM89 --to KO85 --to 51.5,-0.1 <<END
$(berlin_table)
$(legend receiver rings=2000)

To OM89: 7426 km on bearing 055, at pixel 642,228
  Heard by 3 hops
  Highest usable frequency: 23.72 MHz
  1 hop: too long
  2 hops: up to 22.09 MHz, takeoff 1.7 degrees, limited by hop 1 (too low)
  3 hops: up to 23.72 MHz, takeoff 8.3 degrees, limited by hop 2
  4 hops: up to 18.27 MHz, takeoff 14.3 degrees, limited by hop 2

To KO85: 1570 km on bearing 068, at pixel 458,376
  Heard by 1 hop
  Highest usable frequency: 22.79 MHz
  1 hop: up to 22.79 MHz, takeoff 17.8 degrees, limited by hop 1
  2 hops: up to 13.71 MHz, takeoff 35.5 degrees, limited by hop 1
  3 hops: up to 10.55 MHz, takeoff 47.1 degrees, limited by hop 1
  4 hops: up to 9.23 MHz, takeoff 55.1 degrees, limited by hop 1

To 51.5,-0.1: 929 km on bearing 268, at pixel 362,400
  Not heard: skip zone
  Highest usable frequency: 11.53 MHz
  1 hop: up to 11.53 MHz, takeoff 30.6 degrees, limited by hop 1
  2 hops: up to 8.04 MHz, takeoff 50.3 degrees, limited by hop 2
  3 hops: up to 7.27 MHz, takeoff 61.1 degrees, limited by hop 3
  4 hops: up to 6.95 MHz, takeoff 67.5 degrees, limited by hop 3
END

# The exact angle is at least 1.72 degrees, though it's printed as 1.7.
expect_text $berlin --size 200 --min-takeoff 1.72 --to OM89 <<END
$(berlin_table)
$(legend receiver)

To OM89: 7426 km on bearing 055, at pixel 160,57
  Heard by 2 hops
  Highest usable frequency: 23.72 MHz
  1 hop: too long
  2 hops: up to 22.09 MHz, takeoff 1.7 degrees, limited by hop 1
  3 hops: up to 23.72 MHz, takeoff 8.3 degrees, limited by hop 2
  4 hops: up to 18.27 MHz, takeoff 14.3 degrees, limited by hop 2
END

# A minimum of 0 leaves nothing out.
expect_text $berlin --size 200 --min-takeoff 0 --to OM89 <<END
$(berlin_table)
$(legend receiver)

To OM89: 7426 km on bearing 055, at pixel 160,57
  Heard by 2 hops
  Highest usable frequency: 23.72 MHz
  1 hop: too long
  2 hops: up to 22.09 MHz, takeoff 1.7 degrees, limited by hop 1
  3 hops: up to 23.72 MHz, takeoff 8.3 degrees, limited by hop 2
  4 hops: up to 18.27 MHz, takeoff 14.3 degrees, limited by hop 2
END

# Some bearings lose their only landings.
expect_text --lat 52.5 --lon 13.4 -f 22 --size 200 --min-takeoff 8 <<END
$(table never 1635 1427 1551 never never never never)
$(legend)
END

# A ray at 6.9 degrees is the steepest that comes down, so this minimum leaves the skip distance.
expect_text --lat 0 --lon 0 -f 22 --lumpiness 0 --max-hops 2 --size 100 \
  --min-takeoff 6 --to 0,9 --to 0,24 <<END
$(table 2583)
$(legend hops=2 receiver)

To 0,9: 1001 km on bearing 090, at pixel 55,50
  Not heard: skip zone
  Highest usable frequency: 12.99 MHz
  1 hop: up to 12.99 MHz, takeoff 28.1 degrees, limited by hop 1
  2 hops: up to 9.05 MHz, takeoff 48.4 degrees, limited by hop 1

To 0,24: 2669 km on bearing 090, at pixel 63,50
  Heard by 1 hop
  Highest usable frequency: 22.24 MHz
  1 hop: up to 22.24 MHz, takeoff 6.3 degrees, limited by hop 1
  2 hops: up to 15.58 MHz, takeoff 20.7 degrees, limited by hop 1
END

# This one leaves nothing, so there's no skip zone either.
expect_text --lat 0 --lon 0 -f 22 --lumpiness 0 --max-hops 2 --size 100 \
  --min-takeoff 7.5 --to 0,9 <<END
$(table never)
$(legend hops=2 receiver)

To 0,9: 1001 km on bearing 090, at pixel 55,50
  Not heard: unreachable
  Highest usable frequency: 12.99 MHz
  1 hop: up to 12.99 MHz, takeoff 28.1 degrees, limited by hop 1
  2 hops: up to 9.05 MHz, takeoff 48.4 degrees, limited by hop 1
END

# Just under that ray's 6.9411 degrees, the landing is under a kilometer wide. Just over, it's gone.
expect_text --lat 0 --lon 0 --lumpiness 0 --max-hops 2 --size 100 -f 22 --min-takeoff 6.94 <<END
$(table 2583)
$(legend hops=2)
END
expect_map '660192556 30015'

expect_text --lat 0 --lon 0 --lumpiness 0 --max-hops 2 --size 100 -f 22 --min-takeoff 6.945 <<END
$(table never)
$(legend hops=2)
END
expect_map '3240882293 30015'

# An antenna that only sends straight up is heard at its own place, and nowhere else.
expect_text --lat 0 --lon 0 --lumpiness 0 --max-hops 2 --size 100 -f 7 \
  --min-takeoff 90 --to 0,0 --to 0,1 <<END
$(table 0)
$(legend hops=2 receiver)

To 0,0: 0 km on bearing 000, at pixel 50,50
  Heard by 1 hop
  Highest usable frequency: 7.00 MHz
  1 hop: up to 7.00 MHz, takeoff 90.0 degrees, limited by hop 1
  2 hops: up to 7.00 MHz, takeoff 90.0 degrees, limited by hop 1

To 0,1: 111 km on bearing 090, at pixel 50,50
  Not heard: unreachable
  Highest usable frequency: none
  1 hop: up to 7.11 MHz, takeoff 79.0 degrees, limited by hop 1 (too low)
  2 hops: up to 7.02 MHz, takeoff 84.5 degrees, limited by hop 1 (too low)
END
expect_map '1881604105 30015'

# With 0, the map and the text are the same as without the option. run.sh pins that map.
skipmap $berlin --min-takeoff 0 -o zero.ppm > zero
skipmap $berlin -o plain.ppm > plain
cmp zero.ppm plain.ppm
cmp zero plain

# From one minimum to the next, some pixels change, and none comes to be heard or takes fewer hops.
# A color's red byte tells its count, and 9 stands for not heard.
counts() {
  skipmap $berlin --size 200 --min-takeoff "$1" -o map.ppm > out
  tail -c 120000 map.ppm | od -An -v -tu1 -w3 |
    awk '{ print ($1 == 250 ? 1 : $1 == 120 ? 2 : $1 == 40 ? 3 : $1 == 60 ? 4 : 9) }'
}

counts 0 > lower
for minimum in 1 5 10 20 90; do
  counts $minimum > higher
  paste lower higher | awk '$2 < $1 { gained++ } $2 > $1 { lost++ } END { exit gained || !lost }' ||
    fail "raising the minimum to $minimum gained a place, or lost none"
  mv higher lower
done

# The highest usable frequency leaves out a count that's too low, and is none if no count is left.
expect_text $berlin --size 200 --min-takeoff 5 --to FN31pr <<END
$(berlin_table)
$(legend receiver)

To FN31pr: 6229 km on bearing 296, at pixel 44,72
  Not heard: unreachable
  Highest usable frequency: 17.26 MHz
  1 hop: too long
  2 hops: up to 19.62 MHz, takeoff 3.7 degrees, limited by hop 1 (too low)
  3 hops: up to 17.26 MHz, takeoff 11.3 degrees, limited by hop 1
  4 hops: up to 13.85 MHz, takeoff 17.3 degrees, limited by hop 2
END

expect_text $berlin --size 200 --min-takeoff 20 --to FN31pr <<END
$(table never 1203 1113 1173 never never never never)
$(legend receiver)

To FN31pr: 6229 km on bearing 296, at pixel 44,72
  Not heard: unreachable
  Highest usable frequency: none
  1 hop: too long
  2 hops: up to 19.62 MHz, takeoff 3.7 degrees, limited by hop 1 (too low)
  3 hops: up to 17.26 MHz, takeoff 11.3 degrees, limited by hop 1 (too low)
  4 hops: up to 13.85 MHz, takeoff 17.3 degrees, limited by hop 2 (too low)
END
