# Notes

## Open questions
None.

## Rules that must always hold
1. No ray meets the layer at a wider angle than one that left along the horizon.
2. I'm never shown a hop unless my frequency is at most the critical frequency there, times the
   secant of that capped angle.
3. No place is shown with more hops than I allowed, and each is shown with the fewest that work.
4. Each hop count has exactly one color, which no other count, the skip zone or an unreachable area
   shares.
5. The file's header states its width and height, and exactly three bytes per pixel follow it.
6. The skip distance that's printed is where the signal first comes down, and the map agrees.
   README.md gives the one exception, under the table.
7. The same options and seed always give me the same map.
8. If I run again at a receiver's printed highest usable frequency, it hears me. At 0.01 MHz more,
   it doesn't.
9. A receiver's hop count is the one that the map gives a pixel centered on it, and doesn't depend on
   the map's size or range, or on the other receivers.
10. A marker never hides what happens at a receiver, and its color means nothing else.
11. No place is shown as hearing me by a path that leaves below my minimum takeoff angle.
12. Raising the minimum never makes a place hear me that didn't, or hear me by fewer hops.
13. Without `--min-takeoff`, or with 0, the map and the text are exactly as they were before it.
14. Exit code 0 means that my whole image and all of my text were written, unless both streams were
    the image.
15. Nothing ever follows an image's last pixel, even when the run fails.

## Other rules
- A hop that's longer than the horizon allows is refused, and isn't judged at the capped angle.
- The skip zone ends at the first landing on each bearing. A hole beyond that is unreachable, and so
  is all of a bearing on which nothing ever lands.
- The hops of one path are equally long, and each is judged by the layer above its own midpoint.
- Only the short path counts.
- A place that only a path below the minimum takeoff angle would reach is in the skip zone or
  unreachable, like any other. So raising the minimum can turn a bearing's skip zone unreachable.
- A bad `--out` is only noticed after the map is drawn, and a map that's somewhat too large for
  memory is started anyway.
- The earth is a sphere with a radius of 6,371 km, and the layer reflects like a level mirror.
- What a wide map shows past the antipode is black.
- The layer is fixed to the globe, so two transmitters with one seed are under the same sky. Its
  large patches are about 4,000 km apart.
- The layer wanders around the means that you give, so one seed's average critical frequency can be
  about 3% off at the default lumpiness, and 6% at a lumpiness of 1.
- A pixel shows what happens at its center. One that's centered on the transmitter counts as north.
- A skip distance is rounded up to a whole kilometer, and doesn't depend on the map's size or range.
- The skip zone is traced on bearings about a pixel apart, so its edge can be a pixel off, or a
  kilometer if that's more.
- The grid is within half a pixel of its rings and bearings. Where a line falls between two columns
  or two rows, it's drawn on the right or the lower one.
- A receiver's block is about its exact spot, so near the edge of a zone its pixel can differ. With
  `--grid`, a ring or a line can cover that pixel, as it can any other.
- A receiver that's within a meter of the transmitter or its antipode is also placed due north on the
  map. One that's off the map has no marker, even if part of it would show.
- A receiver on a border between pixels is in the right or the lower one.
- The hop that limits a path is chosen by the exact frequencies, before they're rounded down.
- A path that carries less than 0.01 MHz prints `0.00 MHz`. `-f` refuses 0, so that's the one figure
  that rule 8 can't be tried on.
- If `--out` is standard error, a save that fails gets no message, since all or part of an image may
  be there already. It does get one if standard error is a file that's still empty.
- A closed stream counts as one that can't be written, even if the image goes to `/dev/null`.
- The map is built in memory, at six bytes a pixel. If the system refuses that memory, the program
  ends with code 102. A side can be at most 1,000,000 pixels, which keeps the arithmetic in range.
