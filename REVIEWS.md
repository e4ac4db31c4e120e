# Reviews

## 2027-01-07, after `--min-takeoff` (c776a3b)
No bug was found.

### What was tried
- 325 random sets of options, including the poles, the date line, layers from 1 to 3,000 km high and
  minimums up to 90 degrees. Without a minimum, or with 0, the map and the text matched a build from
  before the option. Raising it never gained a place or lowered a count. The map agreed with the
  table, smooth layers agreed with a separate formula, and 8,750 receivers had their pixels' hop
  counts. Reruns at the highest usable frequency were heard, and at 0.01 MHz more weren't.
- A receiver on every silent pixel of four maps. Where it and the map differed between skip zone and
  unreachable, the edge was within a pixel.
- A search every 50 m along more than 5,000 routes, for landings that the skip distance misses. The
  only ones were within the 0.001% that NOTES.md allows.
- Odd numbers and locators, the largest and smallest floats, and maps of 1,000,000 by 1.
- Saving through links, a named pipe, a socket and the standard streams, to a full device, and past a
  limit on the file's size.

### For the owner to decide
README.md or NOTES.md already names both of these.
1. **Is a very long list of receivers fast enough under a high minimum?** With `--lat 52.5 --lon 13.4
   -f 18.1` and all 32,400 four-character locators, a run takes 14 s. With `--min-takeoff 25`, where
   none is heard, it takes 175 s. That's within README.md's 6 ms each, but the map's 640,000 pixels
   take about 2 s. Maps of a smaller range slow down too: `--min-takeoff 40 --range 2000` takes 7 s.
2. **May the table miss a landing that's under a kilometer wide?** With `--lat -63 --lon 82
   --lumpiness 1 --seed 435 -f 11.7398157 --to -55.771273,93.818472`, it says that the signal never
   comes down to the northeast, and the receiver, 1,043 km that way, is heard by 1 hop. Under a
   300 km layer, that took a frequency within a millionth of the most that the patch returns, so a
   user is unlikely to meet it.

## 2027-01-07, a second look (796ef7e)
One small bug was found. No map or figure was wrong.

### Bugs
1. **Text that can't be written is lost with exit code 0, if the image goes to standard output.**

       tmp/main --lat 52.5 --lon 13.4 -f 18.1 --to OM89 -o /dev/stdout > map.ppm 2> /dev/full

   - **The right answer** is exit code 1. README.md says that it exits with "1 if it can't write",
     and here standard error carries the table and the receivers' blocks. With `-o map.ppm >
     /dev/full`, losing the same text does give 1.
   - **The program** wrote the image, lost all of the text, and exited with 0.
   - It can also lose just the end. With 972 receivers, the image piped on, `2> report.txt` and files
     limited to 51,200 bytes, it exited with 0 and left 51,200 of the text's 257,957 bytes, ending in
     `Not heard: unr`. So a script that pipes the map to a converter can't tell that a full disk has
     cut its report short.

### What was tried
These are things that the review above didn't list.
- The grid, the markers and the legend on 400 random maps, pixel by pixel against separate formulas.
  They had odd and even sides, from 1 pixel up, and ranges on both sides of each change of ring
  spacing. Also the distance, bearing and pixel of their 2,904 receivers, including repeated ones.
- Swapping the transmitter and the receiver, for 400 pairs that included the poles. The hop counts and
  frequencies were the same, and so was the hop that limits each path, counted from the other end.
- 60 maps against the middle of a wider one at the same scale. The tables and hop counts matched.
- The layer for 3,000 seeds at a lumpiness of 1. It kept within its bounds, its mean critical
  frequency was at most 5.6% off, and neighboring seeds were unrelated. It had no jump in steps of
  100 m along 200 great circles.
- One core against four, and a development build against an ordinary one. The bytes were the same.
- Twelve runs saving to one file at once, and four kinds of signal while drawing and while saving.
  The file was always one whole map. A signal during the save leaves a hidden file beside it, which
  the next save removes.
- Closed, full, slow and non-blocking standard streams, and several runs writing to one stream.
- Odd file names, `-o -`, and options that are repeated, joined to their values or missing them.
- Large maps. One of 10,000 by 10,000 pixels and 12 hops took 65 s and 574 MB. One that's far too
  large ended with code 102, and left the old file alone.
