# skipmap

skipmap shows radio amateurs and their instructors how a patchy ionosphere changes where a shortwave
signal can be heard. You give it a transmitter's position and frequency. It makes up a lumpy F2
layer, which is the part of the ionosphere that reflects the signal, and saves a map of how many
hops the signal takes to each place. It also prints the skip distance, which is how far away the
signal first comes down, and it can say whether a given station hears you.

It's for teaching, and isn't a forecast. It has no absorption, ground wave, E layer, or day and
night.

## Making a map
From this folder, build the program, and then map a transmitter in Berlin on 18.1 MHz.

    stet build
    tmp/main --lat 52.5 --lon 13.4 -f 18.1 --grid -o berlin.ppm

That saves the map as berlin.ppm, an image in the PPM format, and prints this text.

    Bearing  Skip distance
    N  000   1806 km
    NE 045   1203 km
    E  090   1113 km
    SE 135   1173 km
    S  180   1962 km
    SW 225   2130 km
    W  270   1968 km
    NW 315   1835 km

    The transmitter is at the center, north is up, and the nearest edge is 10000 km away.
    1 hop              #fad750 yellow
    2 hops             #78c864 green
    3 hops             #28a0a0 teal
    4 hops             #3c6ec8 blue
    skip zone          #be3237 red
    unreachable        #2a2f3e dark gray
    grid               #ffffff white
    The rings are 2000 km apart.

### Reading the map
The transmitter is at the center, north is up, and bearings and distances from the center are true.
A place that hears you has the color of the fewest hops that reach it. The red area is the skip
zone, which the signal passes over before it first comes down. Other places that it misses are
unreachable, and are dark gray. If the map reaches past the antipode, that part is black.

The hops of one path are equally long, and each is judged by the layer above its own midpoint. A hop
works if your frequency is at most the critical frequency there, times the secant of the angle at
which the ray meets the layer. One that would need a ray below the horizon is too long, and never
works.

The first of these commands draws the textbook's rings under a smooth layer, and the second draws
the whole earth.

    tmp/main --lat 52.5 --lon 13.4 -f 22 --lumpiness 0 -o rings.ppm
    tmp/main --lat -33.9 --lon 151.2 -f 18.1 --max-hops 8 --range 20016 --seed 7 -o world.ppm

### Reading the table
The table gives the skip distance along eight bearings, or says that the signal never comes down on
one.

It can miss a landing that's narrower than a kilometer, if your frequency is within 0.001% of the
most that a patch of the layer returns. It then gives a later landing, or says that the signal never
comes down. In one case at 11.74 MHz, that took a frequency within 2 Hz. A receiver (see `--to`
below) is judged at its exact spot, so where the two disagree, its `Heard by` is the one to trust.

## Options

| Option | Meaning | Default |
|-|-|-|
| `--lat`, `--lon` | the transmitter's position in degrees, negative for south and west | required |
| `-f`, `--frequency` | its frequency in MHz | required |
| `-o`, `--out` | the PPM file to write or replace | required |
| `--critical` | the layer's mean critical frequency in MHz | 7 |
| `--layer-height` | its mean height in km | 300 |
| `--lumpiness` | 0 to 1: the largest fraction by which the critical frequency strays. The height strays half as far | 0.6 |
| `--seed` | chooses the pattern of lumps | 1 |
| `--max-hops` | the most hops that a path may take, up to the palette's 12 | 4 |
| `--min-takeoff` | 0 to 90: the lowest angle above the horizon that your antenna launches, in degrees | 0 |
| `--size` | the map's size in pixels, as `800` or `1200x800` | 800 |
| `--range` | km from the transmitter to the nearest edge, up to the antipode's 20016 | 10000 |
| `--grid` | draws range rings and the eight bearings over the map, in white | off |
| `--to` | a receiver to report on and mark, as `LAT,LON` or a Maidenhead locator. It can be repeated | |

The default map takes under a second. One of 10,000 by 10,000 pixels and 12 hops takes three minutes
on four cores, and 600 MB of memory.

## Output and exit codes
With `-o /dev/stdout`, the text goes to standard error. If both streams are the image, as when you
add `2>&1`, the text is left out.

The program exits with 2 for a bad option, and 1 if any of the image or the text can't be written.
It says why on standard error, unless the image has gone there. If the image goes to standard output
and that's a pipe with no reader, it ends quietly with 141, as other commands do.

## Does a station hear me?
Give its place as `51.5,-0.1`, or as a locator of four or six characters in any case, such as `IO91`
or `io91wm`, which means the center of that square.

    tmp/main --lat 52.5 --lon 13.4 -f 18.1 --to OM89 -o berlin.ppm

After the legend, each receiver gets a block, in the order given.

    To OM89: 7426 km on bearing 055, at pixel 642,228
      Heard by 2 hops
      Highest usable frequency: 23.72 MHz
      1 hop: too long
      2 hops: up to 22.09 MHz, takeoff 1.7 degrees, limited by hop 1
      3 hops: up to 23.72 MHz, takeoff 8.3 degrees, limited by hop 2
      4 hops: up to 18.27 MHz, takeoff 14.3 degrees, limited by hop 2

- The distance and bearing are the short path's. Within a meter of the transmitter or its antipode,
  the bearing is north. The pixel is a column and a row from 0 at the top left, or `off the map`.
- `Heard by` gives the fewest hops that work. Otherwise it's `Not heard: skip zone` if the receiver
  is nearer than the skip distance on its own bearing, and else `Not heard: unreachable`.
- A count is `too long` if one of its hops needs a ray below the horizon. Otherwise its line has the
  highest multiple of 0.01 MHz that all its hops carry, the first hop's angle above the horizon, and
  the hop that carries the least, counted from the transmitter (the first, on a tie).
- The highest usable frequency is the greatest of those, leaving out any that's too low (see below).
  It's `none` if that leaves no count.

A receiver that's on the map gets a hollow orange square, eleven pixels wide and two thick, over the
grid. No square covers any receiver's own pixel. A receiver adds up to about 2 ms to the run.

## Leaving out rays that your antenna can't launch
Few antennas send anything along the horizon. With `--min-takeoff`, a path works only if its first
hop leaves at or above that angle. Later hops need only clear the horizon. The map, the skip
distances and the receivers go by the paths that are left, so a place may take more hops, or not be
heard at all.

    tmp/main --lat 52.5 --lon 13.4 -f 18.1 --min-takeoff 5 --to OM89 -o berlin.ppm

A count that leaves below the angle keeps its figures, to show what a better antenna would give you.
It's the exact angle that's compared, and not the printed one.

    To OM89: 7426 km on bearing 055, at pixel 642,228
      Heard by 3 hops
      Highest usable frequency: 23.72 MHz
      1 hop: too long
      2 hops: up to 22.09 MHz, takeoff 1.7 degrees, limited by hop 1 (too low)
      3 hops: up to 23.72 MHz, takeoff 8.3 degrees, limited by hop 2
      4 hops: up to 18.27 MHz, takeoff 14.3 degrees, limited by hop 2

A run takes longer where less is heard. With a high minimum, the default map takes about two
seconds, and a receiver up to 6 ms.

## What's proved
`stet prove` shows that these hold for all options, in any run that doesn't crash. They take the
program's own angles, distances, layer and pixel positions as given. Working those out is only
tested, and so is turning the answers into lines of text.

Paths
- A ray's angle of incidence never exceeds the cap, which is the angle of a ray along the horizon.
- A hop is usable exactly when it isn't too long, and the frequency is at most the critical
  frequency times that angle's secant.
- No place hears you by a path that leaves below your minimum takeoff angle. The minimum only
  refuses first hops, and none if it's 0.
- Raising the minimum never makes a place hear you that didn't, or hear you by fewer hops.
- A single hop lands at each skip distance, or in the kilometer before it. None lands at an earlier
  whole kilometer, as far as the search goes. A path of several hops never comes down sooner than a
  single hop can.

The map
- Each pixel shows the fewest equal hops that work, up to your maximum. They work if each is usable
  and the first isn't too low. The grid, the markers and the black past the antipode are drawn over
  that.
- Skip distances are found on a fan of bearings. A pixel that doesn't hear you is in the skip zone
  if it's nearer than the skip distance on either bearing beside it. Otherwise it's unreachable.
- Each hop count has one color, which nothing else on the map has. Only markers are orange.
- Each marker is the hollow square described above, and none covers a receiver's own pixel.
- The grid's ring spacing fits one to five times between the transmitter and the nearest edge.

Receivers
- A receiver has the hop count that a pixel centered on it has, on any map.
- It hears you at its highest usable frequency as that's printed, unless it's 0.00, and not at the
  next step up. If that's `none`, it hears no frequency.
- Each count of hops works at every frequency up to its limit, and at none above. One that's too
  long or too low never works.

Output
- The image is a header with the width and height that you asked for, and then exactly three bytes
  for each pixel. It depends on nothing but your options.
- The only file that's saved is the one that you named. Apart from `--help`, the exit code is 0 only
  if that save succeeded. That the image reaches the file intact is only tested.
- The text is made from the same options as the map. Apart from `--help`, the exit code is 0 only if
  a stream took all of it, or the image went to both standard output and standard error.
- Neither the text nor a failure's message follows the image on its stream, unless that's
  `/dev/null`. Finding which streams the image goes to, and whether standard error is still empty
  after a failure, is only tested.

## What's only tested
The rest is tried on examples and on generated inputs, by `stet test --scripts`. Some tests run the
command, and compare its table, blocks and pixels with a plain model that shares only the noise
library.

Paths
- Each hop of a path is judged by the secant law, with your frequency, its own length and the layer
  above its own midpoint on the great circle.
- The cap and the longest hop are a horizon ray's, and the angles of incidence and takeoff are
  right. The tests compare them with rays that are traced as straight lines, and with the textbook's
  skip distances.
- The search for a skip distance goes far enough. It misses a landing between whole kilometers only
  within the 0.001% that's given under "Reading the table".
- The layer stays within its bounds, and keeps its means.

The map and the table
- Each pixel has the right bearing and distance, and the grid's rings and lines cover the right
  pixels.
- The skip zone's edge is within a pixel of where it belongs, or a kilometer if that's more.
- Each line of the table has its own bearing's skip distance, and the map agrees with it. The legend
  gives the map's colors and scale.
- A minimum takeoff angle of 0 gives the same map and text as leaving the option out.
- The first example's table, and its map without the grid, stay the same, so a change to a default
  or to a seed's pattern is noticed.

Receivers
- A receiver's place is read correctly. Its bearing, distance and pixel are right, and don't depend
  on the other receivers.
- A block gives that receiver's own figures, and its frequencies go in steps of 0.01 MHz.
- A block has the right takeoff angles, names the hop that limits each path, and says `(too low)` on
  the right lines. It says correctly whether a receiver that isn't heard is in the skip zone.

Options and output
- The options are read correctly, and extreme ones don't crash the program.
- The file holds just the image, or else its old contents if a save fails.
- The exit codes and messages are right when a stream is full, closed or unread, or a file can't
  grow.

## What's checked as it runs
The program checks each option against its range as it reads it. It also checks that an image has
width times height pixels, that the number of traced bearings is a multiple of eight, and that a
hop's highest frequency is a number. A run that failed one of those checks would stop without saving
anything.
