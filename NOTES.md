# Notes

## Open questions
- **Is a hop that's longer than the horizon allows refused, or judged at the capped angle?** It's
  refused, since its ray would have to leave below the horizon. Otherwise one hop could reach the
  whole earth.
- **Where does the skip zone end, when the layer is patchy?** At the first landing on each bearing.
  A hole beyond that is unreachable, and so is all of a bearing on which nothing ever lands. So
  near the highest usable frequency the skip zone is a few red wedges, as with `-f 24.9` in
  README.md's example. With `-f 7.1`, the table says "no skip zone" and there's a small gray hole
  beside the transmitter. The alternative is to color all of the silence around it red.
- **Do the hops of one path have to be equally long?** Here they are, as in the usual hand method.
  Each is judged by the layer above its own midpoint. A real ray would keep its takeoff angle, and
  hop farther where the layer is higher. Tracing those would recolor about 7% of the example's map
  within 10,000 km.
- **Should the long way around the earth count?** Here it doesn't, so "unreachable" means by the
  short path. With `--max-hops 12`, the long path would reach about three quarters of what the
  example shows as unreachable beyond 5,000 km.
- **Should a run that can't finish be refused before the map is drawn?** Here a bad `--out` is only
  noticed afterward, and a map that's somewhat too large for memory is started anyway.

## Rules that must always hold
1. No ray meets the layer at a wider angle than one that left along the horizon.
2. I'm never shown a hop unless my frequency is at most the critical frequency there, times the
   secant of that capped angle.
3. No place is shown with more hops than I allowed, and each is shown with the fewest that work.
4. Each hop count has exactly one color, which no other count, the skip zone or an unreachable area
   shares.
5. The file's header states its width and height, and exactly three bytes per pixel follow it.
6. The skip distance that's printed is where the signal first comes down, and the map agrees.
7. The same options and seed always give me the same map.

## Other rules
- The earth is a sphere with a radius of 6,371 km, and the layer reflects like a level mirror.
- What a wide map shows past the antipode is black.
- The layer is fixed to the globe, so two transmitters with one seed are under the same sky. Its
  large patches are about 4,000 km apart.
- The layer wanders around the means that you give, so one seed's average critical frequency can be
  about 3% off at the default lumpiness, and 6% at a lumpiness of 1.
- A pixel shows what happens at its center. One that's centered on the transmitter counts as north.
- A skip distance is rounded up to a whole kilometer, and doesn't depend on the map's size or range.
  A landing that's narrower than a kilometer can be missed, if the frequency is within 0.001% of
  the highest that its patch returns.
- The skip zone is traced on bearings about a pixel apart, so its edge can be a pixel off, or a
  kilometer if that's more.
- The grid is within half a pixel of its rings and bearings. Where a line falls between two columns
  or two rows, it's drawn on the right or the lower one.
- If the image goes to standard output, as with `-o /dev/stdout`, the text goes to standard error.
  If that's the image too, as with `2>&1`, the text is left out.
- The map is built in memory, at six bytes a pixel. If the system refuses that memory, the program
  ends with code 102. A side can be at most 1,000,000 pixels, which keeps the arithmetic in range.
