#!/bin/sh
# Tests --to.
. "$(dirname "$0")/helpers.sh"

# Heard, in the skip zone and unreachable, with a grid.
expect_text $berlin --grid --to OM89 --to 51.5,-0.1 --to GN37 --to FN31pr --to -17,12 <<END
$(berlin_table)
$(legend receiver rings=2000)

To OM89: 7426 km on bearing 055, at pixel 642,228
  Heard by 2 hops
  Highest usable frequency: 23.72 MHz
  1 hop: too long
  2 hops: up to 22.09 MHz, takeoff 1.7 degrees, limited by hop 1
  3 hops: up to 23.72 MHz, takeoff 8.3 degrees, limited by hop 2
  4 hops: up to 18.27 MHz, takeoff 14.3 degrees, limited by hop 2

To 51.5,-0.1: 929 km on bearing 268, at pixel 362,400
  Not heard: skip zone
  Highest usable frequency: 11.53 MHz
  1 hop: up to 11.53 MHz, takeoff 30.6 degrees, limited by hop 1
  2 hops: up to 8.04 MHz, takeoff 50.3 degrees, limited by hop 2
  3 hops: up to 7.27 MHz, takeoff 61.1 degrees, limited by hop 3
  4 hops: up to 6.95 MHz, takeoff 67.5 degrees, limited by hop 3

To GN37: 4609 km on bearing 291, at pixel 227,334
  Not heard: unreachable
  Highest usable frequency: 17.85 MHz
  1 hop: too long
  2 hops: up to 17.85 MHz, takeoff 9.6 degrees, limited by hop 1
  3 hops: up to 12.48 MHz, takeoff 17.9 degrees, limited by hop 2
  4 hops: up to 11.21 MHz, takeoff 24.6 degrees, limited by hop 3

To FN31pr: 6229 km on bearing 296, at pixel 176,290
  Heard by 2 hops
  Highest usable frequency: 19.62 MHz
  1 hop: too long
  2 hops: up to 19.62 MHz, takeoff 3.7 degrees, limited by hop 1
  3 hops: up to 17.26 MHz, takeoff 11.3 degrees, limited by hop 1
  4 hops: up to 13.85 MHz, takeoff 17.3 degrees, limited by hop 2

To -17,12: 7729 km on bearing 181, at pixel 392,709
  Heard by 3 hops
  Highest usable frequency: 18.35 MHz
  1 hop: too long
  2 hops: too long
  3 hops: up to 18.35 MHz, takeoff 7.7 degrees, limited by hop 1
  4 hops: up to 17.98 MHz, takeoff 13.3 degrees, limited by hop 1
END

# At the highest usable frequency.
expect_text --lat 52.5 --lon 13.4 -f 23.72 --size 200 --to OM89 <<END
$(table never 1905 1579 1763 never 2911 never 3428)
$(legend receiver)

To OM89: 7426 km on bearing 055, at pixel 160,57
  Heard by 3 hops
  Highest usable frequency: 23.72 MHz
  1 hop: too long
  2 hops: up to 22.09 MHz, takeoff 1.7 degrees, limited by hop 1
  3 hops: up to 23.72 MHz, takeoff 8.3 degrees, limited by hop 2
  4 hops: up to 18.27 MHz, takeoff 14.3 degrees, limited by hop 2
END

# At 0.01 MHz more.
expect_text --lat 52.5 --lon 13.4 -f 23.73 --size 200 --to OM89 <<END
$(table never 1907 1580 1764 never 2914 never 3431)
$(legend receiver)

To OM89: 7426 km on bearing 055, at pixel 160,57
  Not heard: unreachable
  Highest usable frequency: 23.72 MHz
  1 hop: too long
  2 hops: up to 22.09 MHz, takeoff 1.7 degrees, limited by hop 1
  3 hops: up to 23.72 MHz, takeoff 8.3 degrees, limited by hop 2
  4 hops: up to 18.27 MHz, takeoff 14.3 degrees, limited by hop 2
END

# A smooth layer's hops tie. One bearing rounds to north, and one receiver is off the map.
expect_text --lat 0 --lon 0 -f 22 --lumpiness 0 --max-hops 3 --size 301x201 --range 5000 \
  --to 0,27 --to 0,-9 --to 40,-0.2 --to -60,0 <<END
$(table 2583)
$(legend range=5000 hops=3 receiver)

To 0,27: 3002 km on bearing 090, at pixel 210,100
  Heard by 1 hop
  Highest usable frequency: 22.96 MHz
  1 hop: up to 22.96 MHz, takeoff 4.2 degrees, limited by hop 1
  2 hops: up to 16.76 MHz, takeoff 17.9 degrees, limited by hop 1
  3 hops: up to 12.99 MHz, takeoff 28.1 degrees, limited by hop 1

To 0,-9: 1001 km on bearing 270, at pixel 130,100
  Not heard: skip zone
  Highest usable frequency: 12.99 MHz
  1 hop: up to 12.99 MHz, takeoff 28.1 degrees, limited by hop 1
  2 hops: up to 9.05 MHz, takeoff 48.4 degrees, limited by hop 1
  3 hops: up to 7.99 MHz, takeoff 59.6 degrees, limited by hop 1

To 40,-0.2: 4448 km on bearing 000, at pixel 150,11
  Not heard: unreachable
  Highest usable frequency: 20.73 MHz
  1 hop: too long
  2 hops: up to 20.73 MHz, takeoff 9.7 degrees, limited by hop 1
  3 hops: up to 16.63 MHz, takeoff 18.2 degrees, limited by hop 1

To -60,0: 6672 km on bearing 180, off the map
  Heard by 2 hops
  Highest usable frequency: 23.39 MHz
  1 hop: too long
  2 hops: up to 23.39 MHz, takeoff 2.4 degrees, limited by hop 1
  3 hops: up to 20.73 MHz, takeoff 9.7 degrees, limited by hop 1
END

# The transmitter's own place, and its antipode.
expect_text --lat 10 --lon 20 -f 4.35 --critical 4.35 --lumpiness 0 --max-hops 2 \
  --size 100 --range 20016 --to 10,20 --to -10,-160 <<END
$(table 0)
$(legend range=20016 hops=2 receiver antipode)

To 10,20: 0 km on bearing 000, at pixel 50,50
  Heard by 1 hop
  Highest usable frequency: 4.35 MHz
  1 hop: up to 4.35 MHz, takeoff 90.0 degrees, limited by hop 1
  2 hops: up to 4.35 MHz, takeoff 90.0 degrees, limited by hop 1

To -10,-160: 20015 km on bearing 000, at pixel 50,0
  Not heard: unreachable
  Highest usable frequency: none
  1 hop: too long
  2 hops: too long
END

# Locators of six characters, across the date line.
expect_text --lat -33.9 --lon 151.2 -f 14.2 --seed 7 --max-hops 6 --size 400x300 \
  --to -36.85,174.76 --to bl11BH --to io91wm <<END
$(table 841 1050 1142 1187 1076 1558 1115 985)
$(legend hops=6 receiver)

To -36.85,174.76: 2156 km on bearing 105, at pixel 231,158
  Heard by 1 hop
  Highest usable frequency: 20.87 MHz
  1 hop: up to 20.87 MHz, takeoff 10.9 degrees, limited by hop 1
  2 hops: up to 13.73 MHz, takeoff 26.2 degrees, limited by hop 1
  3 hops: up to 10.91 MHz, takeoff 36.7 degrees, limited by hop 1
  4 hops: up to 9.45 MHz, takeoff 44.9 degrees, limited by hop 2
  5 hops: up to 8.73 MHz, takeoff 51.2 degrees, limited by hop 2
  6 hops: up to 8.22 MHz, takeoff 56.2 degrees, limited by hop 2

To bl11BH: 8168 km on bearing 049, at pixel 292,69
  Heard by 4 hops
  Highest usable frequency: 15.06 MHz
  1 hop: too long
  2 hops: too long
  3 hops: up to 14.07 MHz, takeoff 7.2 degrees, limited by hop 3
  4 hops: up to 15.06 MHz, takeoff 12.4 degrees, limited by hop 4
  5 hops: up to 14.14 MHz, takeoff 16.8 degrees, limited by hop 2
  6 hops: up to 12.77 MHz, takeoff 20.6 degrees, limited by hop 2

To io91wm: 16995 km on bearing 319, off the map
  Heard by 5 hops
  Highest usable frequency: 20.74 MHz
  1 hop: too long
  2 hops: too long
  3 hops: too long
  4 hops: too long
  5 hops: up to 20.74 MHz, takeoff 1.5 degrees, limited by hop 3
  6 hops: up to 15.50 MHz, takeoff 4.7 degrees, limited by hop 2
END

# A path that carries less than 0.01 MHz.
expect_text --lat 0 --lon 0 --lumpiness 0 --max-hops 2 --size 100 -f 14 \
  --critical 0.001 --to 0,9 <<END
$(table never)
$(legend hops=2 receiver)

To 0,9: 1001 km on bearing 090, at pixel 55,50
  Not heard: unreachable
  Highest usable frequency: 0.00 MHz
  1 hop: up to 0.00 MHz, takeoff 28.1 degrees, limited by hop 1
  2 hops: up to 0.00 MHz, takeoff 48.4 degrees, limited by hop 1
END
expect_map '3685209218 30015'

# From the south pole under a low layer, with every count and every line of the legend.
expect_text --lat -90 --lon 30 -f 9 --critical 3.5 --layer-height 110 --seed 3 --max-hops 12 \
  --size 120x80 --range 20016 --grid --to JO62 <<END
$(table 442 455 449 447 433 417 412 422)
$(legend range=20016 hops=12 receiver antipode rings=5000)

To JO62: 15845 km on bearing 343, at pixel 50,9
  Heard by 8 hops
  Highest usable frequency: 14.35 MHz
  1 hop: too long
  2 hops: too long
  3 hops: too long
  4 hops: too long
  5 hops: too long
  6 hops: too long
  7 hops: too long
  8 hops: up to 14.16 MHz, takeoff 1.1 degrees, limited by hop 6
  9 hops: up to 14.35 MHz, takeoff 2.4 degrees, limited by hop 7
  10 hops: up to 12.58 MHz, takeoff 3.5 degrees, limited by hop 7
  11 hops: up to 13.26 MHz, takeoff 4.6 degrees, limited by hop 8
  12 hops: up to 11.83 MHz, takeoff 5.6 degrees, limited by hop 9
END
expect_map '1409331048 28814'

# A receiver that's given twice, and one that's past the range but still on a tall map.
expect_text --lat 52.5 --lon 13.4 -f 10.1 --size 90x150 --range 2400 --grid \
  --to jn58 --to 30,13.4 --to jn58 <<END
$(table 517 484 486 517 600 722 703 597)
$(legend range=2400 receiver rings=500)

To jn58: 476 km on bearing 202, at pixel 41,83
  Not heard: skip zone
  Highest usable frequency: 8.82 MHz
  1 hop: up to 8.82 MHz, takeoff 49.5 degrees, limited by hop 1
  2 hops: up to 7.36 MHz, takeoff 67.0 degrees, limited by hop 2
  3 hops: up to 7.04 MHz, takeoff 74.2 degrees, limited by hop 3
  4 hops: up to 6.92 MHz, takeoff 78.0 degrees, limited by hop 4

To 30,13.4: 2502 km on bearing 180, at pixel 45,121
  Heard by 1 hop
  Highest usable frequency: 18.30 MHz
  1 hop: up to 18.30 MHz, takeoff 8.2 degrees, limited by hop 1
  2 hops: up to 13.09 MHz, takeoff 22.9 degrees, limited by hop 2
  3 hops: up to 9.81 MHz, takeoff 33.3 degrees, limited by hop 2
  4 hops: up to 7.88 MHz, takeoff 41.5 degrees, limited by hop 3

To jn58: 476 km on bearing 202, at pixel 41,83
  Not heard: skip zone
  Highest usable frequency: 8.82 MHz
  1 hop: up to 8.82 MHz, takeoff 49.5 degrees, limited by hop 1
  2 hops: up to 7.36 MHz, takeoff 67.0 degrees, limited by hop 2
  3 hops: up to 7.04 MHz, takeoff 74.2 degrees, limited by hop 3
  4 hops: up to 6.92 MHz, takeoff 78.0 degrees, limited by hop 4
END
expect_map '45253249 40514'

# On either side of the most that a patch returns, the table and a receiver under it agree.
patch='--lat -63 --lon 82 --lumpiness 1 --seed 435 --size 100 --to -55.771273,93.818472'
expect_text $patch -f 11.7398 <<END
$(table 787 1042 804 719 775 698 631 664)
$(legend receiver)

To -55.771273,93.818472: 1043 km on bearing 045, at pixel 53,46
  Heard by 1 hop
  Highest usable frequency: 11.73 MHz
  1 hop: up to 11.73 MHz, takeoff 25.4 degrees, limited by hop 1
  2 hops: up to 5.58 MHz, takeoff 44.2 degrees, limited by hop 2
  3 hops: up to 4.50 MHz, takeoff 56.0 degrees, limited by hop 3
  4 hops: up to 4.13 MHz, takeoff 63.4 degrees, limited by hop 4
END

expect_text $patch -f 11.74 <<END
$(table 787 never 804 719 775 698 631 665)
$(legend receiver)

To -55.771273,93.818472: 1043 km on bearing 045, at pixel 53,46
  Not heard: unreachable
  Highest usable frequency: 11.73 MHz
  1 hop: up to 11.73 MHz, takeoff 25.4 degrees, limited by hop 1
  2 hops: up to 5.58 MHz, takeoff 44.2 degrees, limited by hop 2
  3 hops: up to 4.50 MHz, takeoff 56.0 degrees, limited by hop 3
  4 hops: up to 4.13 MHz, takeoff 63.4 degrees, limited by hop 4
END

# Within 2 Hz of it, the table may miss the landing, but the receiver doesn't.
skipmap $patch -f 11.7398157 -o map.ppm > out
grep -qx '  Heard by 1 hop' out
