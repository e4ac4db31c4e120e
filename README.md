# skipmap

Shows how a patchy ionosphere changes where a shortwave signal can be heard. It builds a lumpy
synthetic F2 layer, saves a PPM map that's colored by hop count, and prints the skip distance along
eight bearings. It's for teaching, and isn't a forecast: there's no absorption, ground wave, E layer,
or day and night.

## Running it

    stet build
    tmp/main --lat 52.5 --lon 13.4 -f 18.1 --grid -o berlin.ppm

That prints this table, and then the map's scale and legend.

    Bearing  Skip distance
    N  000   1806 km
    NE 045   1203 km
    E  090   1113 km
    SE 135   1173 km
    S  180   1962 km
    SW 225   2130 km
    W  270   1968 km
    NW 315   1835 km

The transmitter is at the center, north is up, and bearings and distances from the center are true.
One hop is yellow, two are green, three teal and four blue. The skip zone is red, and other places
that the signal misses are dark gray. To see the textbook's rings, and then the whole earth:

    tmp/main --lat 52.5 --lon 13.4 -f 22 --lumpiness 0 -o rings.ppm
    tmp/main --lat -33.9 --lon 151.2 -f 18.1 --max-hops 8 --range 20016 --seed 7 -o world.ppm

| Option | Meaning | Default |
|-|-|-|
| `--lat`, `--lon` | the transmitter's position in degrees, negative for south and west | required |
| `-f`, `--frequency` | its frequency in MHz | required |
| `-o`, `--out` | the PPM file to write or replace | required |
| `--critical` | the layer's mean critical frequency in MHz | 7 |
| `--layer-height` | its mean height in km | 300 |
| `--lumpiness` | 0 to 1: the largest fraction by which the critical frequency strays. The height strays half as far | 0.6 |
| `--seed` | chooses the pattern of lumps | 1 |
| `--max-hops` | the most hops that a path may take, up to the palette's 12 | 4 |
| `--size` | the map's size in pixels, as `800` or `1200x800` | 800 |
| `--range` | km from the transmitter to the nearest edge, up to the antipode's 20016 | 10000 |
| `--grid` | draws range rings and the eight bearings over the map, in white | off |

It exits with 2 for a bad option, and 1 if it can't write. The default map takes under a second. One
of 10,000 by 10,000 pixels and 12 hops takes three minutes on four cores, and 600 MB of memory.

## What's proved
These hold for all options, in any run that doesn't crash.
- The angle of incidence never exceeds the cap. A hop is usable exactly when the frequency is at most
  the critical frequency times that angle's secant, and the hop is within the longest allowed.
- The image that's passed on to be saved is a header with the width and height that you asked for,
  and then exactly each pixel's red, green and blue. It depends on nothing but your options.
- Each pixel shows the fewest equal hops that were all judged usable, within your maximum. One that
  no path reaches is in the skip zone exactly when it's nearer than the skip distance on either of
  the two traced bearings beside it. Otherwise it's unreachable. The only exceptions are the pixels
  past the antipode, and the grid's own if you asked for it.
- Each hop count has one color, which nothing else on the map shares.
- A single hop lands at a skip distance, or in the kilometer before it. None lands at an earlier
  whole kilometer, within the distance that's searched. Wherever several hops land, a single hop of
  their length does too.
- The table and the legend are made from the same options as the map. They're never printed to a
  stream that the image goes to, and are left out only if it goes to both standard streams.
- The only file that's saved is the one that you named. Apart from `--help`, the exit code is 0 only
  if that save succeeded.
- The grid's ring spacing fits one to five times between the transmitter and the nearest edge.

## What's only tested
The proofs take the geometry, the layer and the wording as they're written, and stop at the call that
writes the file. So these are tested. One test runs the command, and compares its table and pixels
with a plain model that shares only the noise library.
- That each hop of a path is judged by the secant law, with your frequency, its own length and the
  layer above its own midpoint on the great circle.
- The trigonometry: that the cap and the longest hop are a horizon ray's, and that the angle is
  right. These are compared with rays that are traced as straight lines, and with the textbook's skip
  distances.
- Each pixel's bearing and distance, and which pixels the grid's rings and lines cover.
- That the search for a skip distance goes far enough and finds the landings between whole
  kilometers, and that the traced bearings keep the skip zone's edge within a pixel, or a kilometer
  if that's more.
- That each line of the table has its own bearing's skip distance, that the map agrees with it, and
  that the legend gives the map's colors and scale.
- The layer's bounds and means. The example's table and map are pinned, so a change to a default or
  to a seed's pattern is noticed.
- Reading the options, and that extreme ones don't crash it.
- That the file holds just the image, or else its old contents if a save fails.

## What's checked as it runs
Each option is checked against its range as it's read. That an image has width times height pixels,
and that the number of traced bearings is a multiple of eight, are contracts. A run that broke one
would stop without saving anything.
