# Notes

## Open questions
None.

## Rules that must always hold
1. No ray meets the layer at a wider angle than one that left along the horizon. I'm never shown a
   hop unless my frequency is at most the critical frequency there, times that capped angle's secant.
2. No place is shown with more hops than I allowed, and each is shown with the fewest that work.
3. Each color means one thing. A hop count has exactly one, and shares it with no other count, the
   skip zone, an unreachable area or a marker. A marker's color means nothing else.
4. The file's header states its width and height, and exactly three bytes per pixel follow it.
   Nothing ever follows the last pixel, even when the run fails.
5. The skip distance that's printed is where the signal first comes down, and the map agrees.
   README.md gives the one exception, where it describes the table.
6. The same options and seed always give me the same map.
7. If I run again at a receiver's printed highest usable frequency, it hears me. At 0.01 MHz more,
   it doesn't.
8. A receiver's hop count is the one that the map gives a pixel centered on it, and doesn't depend on
   the map's size or range, or on the other receivers.
9. A marker never hides what happens at a receiver.
10. No place is shown as hearing me by a path that leaves below my minimum takeoff angle. A minimum
    of 0 leaves nothing out, and raising it never makes a place hear me that didn't, or hear me by
    fewer hops.
11. Exit code 0 means that my whole image and all of my text were written, unless both streams were
    the image.

## Other rules
The earth and the layer
- The earth is a sphere with a radius of 6,371 km, and the layer reflects like a level mirror.
- Only the short path counts.
- The layer is fixed to the globe, so two transmitters with one seed are under the same sky. Its
  large patches are about 4,000 km apart.
- The layer wanders around the means that you give, so one seed's average critical frequency can be
  about 3% off at the default lumpiness, and 6% at a lumpiness of 1.

The map
- A pixel shows what happens at its center. One that's centered on the transmitter counts as north.
- A skip distance is rounded up to a whole kilometer, and doesn't depend on the map's size or range.
- A bearing on which nothing ever lands has no skip zone, and is all unreachable. That includes one
  whose only paths leave below the minimum takeoff angle, so raising the minimum can turn a skip zone
  unreachable.
- The grid is within half a pixel of its rings and bearings. Where a line falls between two columns
  or two rows, it's drawn on the right or the lower one.
- The map is built in memory, at six bytes a pixel, and one that's somewhat too large is started
  anyway. If the system refuses the memory, the program ends with code 102. A side can be at most
  1,000,000 pixels, which keeps the arithmetic in range.

Receivers
- A receiver's block is about its exact spot, so near the edge of a zone its pixel can differ. With
  `--grid`, a ring or a line can cover that pixel, as it can any other.
- A receiver on a border between pixels is in the right or the lower one. One that's within a meter
  of the transmitter or its antipode is placed due north on the map.
- A receiver that's off the map has no marker, even if part of it would show.
- The hop that limits a path is chosen by the exact frequencies, before they're rounded down.
- A path that carries less than 0.01 MHz prints `0.00 MHz`. `-f` refuses 0, so that's the one figure
  that rule 7 can't be tried on.

Output
- A bad `--out` is only noticed after the map is drawn.
- If `--out` is standard error, a save that fails gets no message, since all or part of an image may
  be there already. It does get one if standard error is a file that's still empty.
- A closed stream counts as one that can't be written, even if the image goes to `/dev/null`.
