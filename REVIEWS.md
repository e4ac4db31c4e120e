# Reviews

## 2027-01-07, after `--min-takeoff` (c776a3b)
No bug was found.

### What was tried
- 325 random sets of options, including the poles, the date line, layers from 1 to 3,000 km high and
  minimums up to 90 degrees. Without a minimum, or with 0, the map and the text matched a build from
  before the option. Raising it never gained a place or lowered a count. The map agreed with the
  table, smooth layers agreed with a separate formula, and 8,750 receivers had their pixels' hop
  counts. Reruns at the highest usable frequency were heard, and at 0.01 MHz more weren't.
- A receiver on every silent pixel of four maps. Where it and the map differed between skip zone and
  unreachable, the edge was within a pixel.
- A search every 50 m along more than 5,000 routes, for landings that the skip distance misses. The
  only ones were within the 0.001% that NOTES.md allows.
- Odd numbers and locators, the largest and smallest floats, and maps of 1,000,000 by 1.
- Saving through links, a named pipe, a socket and the standard streams, to a full device, and past a
  limit on the file's size.

### For the owner to decide
README.md or NOTES.md already names both of these.
1. **Is a very long list of receivers fast enough under a high minimum?** With `--lat 52.5 --lon 13.4
   -f 18.1` and all 32,400 four-character locators, a run takes 14 s. With `--min-takeoff 25`, where
   none is heard, it takes 175 s. That's within README.md's 6 ms each, but the map's 640,000 pixels
   take about 2 s. Maps of a smaller range slow down too: `--min-takeoff 40 --range 2000` takes 7 s.
2. **May the table miss a landing that's under a kilometer wide?** With `--lat -63 --lon 82
   --lumpiness 1 --seed 435 -f 11.7398157 --to -55.771273,93.818472`, it says that the signal never
   comes down to the northeast, and the receiver, 1,043 km that way, is heard by 1 hop. Under a
   300 km layer, that took a frequency within a millionth of the most that the patch returns, so a
   user is unlikely to meet it.
