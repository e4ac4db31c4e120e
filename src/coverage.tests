import ./layer { Layer }
import ./ppm { Color }

fn signal_at(frequency_mhz: F64, lumpiness: layer.Lumpiness = 0.0, seed: u64 = 0) -> Signal {
  Signal { frequency_mhz, layer: Layer(7.0, 300.0, lumpiness, seed) }
}

fn berlin() -> Site { Site(52.5, 13.4) }

fn color_of(zone: Zone) -> Color { palette.swatch(zone).color }

// Draws one row of pixels that are 1,000 km apart, and spells it from the transmitter eastward.
fn eastward_strip(signal: Signal, max_hops: Hops) -> Text {
  image = draw(signal, berlin(), max_hops, View { width: 45, height: 1, range_km: 500 })
  var marks: Map<Color, Text> = Map.of_pairs([
    (color_of(:skip), "s"),
    (color_of(:unreachable), "."),
    (color_of(:off_globe), "#"),
  ])
  for hops in 1..=9 { marks[color_of(:reached(hops))] = "{hops}" }
  image.pixels[22..].map(color => marks.get(color) else "?").join("")
}

test "a smooth layer makes rings" {
  expect eastward_strip(signal_at(5.0), 12) == "111122223333444455556##"
  expect eastward_strip(signal_at(14.0), 3) == "ss1122223333.........##"
}

test "the gap after the first landing is unreachable, and isn't skip zone" {
  expect eastward_strip(signal_at(22.0), 3) == "sss1..223333.........##"
}

test "a signal that never comes down has no skip zone" {
  expect eastward_strip(signal_at(30.0), 12) == ".....................##"
}

test "north is up, east is right, and the range is to the nearest edge" {
  view = View { width: 9, height: 5, range_km: 250 }
  expect view.center_of(4, 2).distance_km == 0.0
  expect view.center_of(4, 0) == Polar { bearing: 0.0, distance_km: 200.0 }
  expect view.center_of(8, 2) == Polar { bearing: 90.0, distance_km: 400.0 }
  expect view.center_of(4, 3) == Polar { bearing: 180.0, distance_km: 100.0 }
  expect view.center_of(3, 2) == Polar { bearing: -90.0, distance_km: 100.0 }
}

test "with even sides, the transmitter is where the four middle pixels meet" {
  view = View { width: 4, height: 2, range_km: 100 }
  (column, row, bearing) = each((2, 0, 45.0), (2, 1, 135.0), (1, 1, -135.0), (1, 0, -45.0))
  expect view.center_of(column, row).bearing == bearing
  expect view.center_of(column, row).distance_km.is_near(70.711, 0.001)
}

test "a tall map takes its scale from its width" {
  view = View { width: 5, height: 9, range_km: 250 }
  expect view.center_of(4, 4) == Polar { bearing: 90.0, distance_km: 200.0 }
  expect view.center_of(2, 0) == Polar { bearing: 0.0, distance_km: 400.0 }
}

test "a pixel's bearing and distance lead from the middle of the map to the middle of the pixel" (
  view: View,
  across: Size,
  down: Size,
) {
  (column, row) = (across % view.width, down % view.height)
  place = view.center_of(column, row)
  to_nearest_edge = min(F64(view.width) / 2.0, F64(view.height) / 2.0)
  pixels_out = place.distance_km / F64(view.range_km) * to_nearest_edge
  x = F64(view.width) / 2.0 + pixels_out * place.bearing.to_radians().sin()
  y = F64(view.height) / 2.0 - pixels_out * place.bearing.to_radians().cos()
  expect x.is_near(F64(column) + 0.5, 1e-6) and y.is_near(F64(row) + 0.5, 1e-6)
}

test "a pixel contains its own center, and those just past the edges are off the map" (
  view: View,
  across: Size,
  down: Size,
) {
  (column, row) = (across % view.width, down % view.height)
  expect view.pixel_at(view.center_of(column, row)) == Pixel { column, row }
  for (x, y) in [(-1, row), (view.width, row), (column, -1), (column, view.height)] {
    expect view.pixel_at(view.center_of(x, y)) is none
  }
}

test "a place on a border is in the right or the lower pixel, even if that's off the map" {
  view = View { width: 4, height: 2, range_km: 100 }
  (bearing, distance_km, pixel): (F64, F64, Pixel?) = each(
    (0.0, 0.0, some(Pixel { column: 2, row: 1 })),
    (0.0, 100.0, some(Pixel { column: 2, row: 0 })),
    (90.0, 199.0, some(Pixel { column: 3, row: 1 })),
    (-90.0, 200.0, some(Pixel { column: 0, row: 1 })),
    (90.0, 200.0, none),
    (180.0, 100.0, none),
  )
  expect view.pixel_at(Polar { bearing, distance_km }) == pixel
}

test "rounding doesn't move a place off the transmitter's meridian, or off due east or west" {
  tall = View { width: 2, height: 10_000, range_km: 5 }
  wide = View { width: 10_000, height: 2, range_km: 5 }
  for degrees in -89..=89 {
    other = F64(degrees) + 0.3
    for longitude in [13.4, -166.6] {
      expect tall.pixel_at(berlin().path_to(Site(other, longitude)))?.column == 1
    }

    expect wide.pixel_at(Site(0.0, 13.4).path_to(Site(0.0, 2.0 * other)))?.row == 1
    expect wide.pixel_at(Site(other, 13.4).path_to(Site(0.0, -76.6)))?.row == 1
  }
}

// If one were off by a rounding error, it could take the skip distance of the next traced bearing.
test "a pixel on a printed bearing is on it exactly" {
  view = View { width: 1001, height: 1001, range_km: 10_000 }
  steps = [(-1, 1), (-1, 0), (-1, -1), (0, -1), (1, -1), (1, 0), (1, 1), (0, 1)]
  for point, (right, down) in steps {
    for step in 1..=500 {
      expect view.center_of(500 + right * step, 500 + down * step).bearing == F64(45 * point - 135)
    }
  }
}

test "on the eight bearings, the map agrees with the skip distance and the hop count" {
  signal = signal_at(each(7.0, 14.0, 24.0), 0.8, u64(each(1, 2)))
  image = draw(signal, berlin(), 2, View { width: 51, height: 41, range_km: 4100 })
  steps = [(0, -1), (1, -1), (1, 0), (1, 1), (0, 1), (-1, 1), (-1, 0), (-1, -1)]
  for point, (right, down) in steps {
    route = berlin().route(45.0 * F64(point))
    skip_km = signal.skip_km(route)
    for step in 1..=20 {
      distance_km = 200.0 * F64(step) * F64(right).hypot(F64(down))
      expected: Zone = if skip_km is some(km) and distance_km < F64(km) {
        :skip
      } else if signal.fewest_hops(route, distance_km, 2) is some(hops) {
        :reached(hops)
      } else {
        :unreachable
      }

      expect image.pixels[(20 + down * step) * 51 + 25 + right * step] == color_of(expected)
    }
  }
}

test "the skip zone meets the first landing with no unreachable specks" {
  view = View { width: 80, height: 80, range_km: 1800 }
  image = draw(signal_at(12.0, 0.4, u64(each(1..4))), berlin(), 1, view)
  expect Set.of(image.pixels) == Set.of([color_of(:skip), color_of(:reached(1))])
}

test "the skip zone ends at the skip distance, even if the signal lands only just past it" {
  signal = signal_at(23.6075)  // By the textbook, this lands from 3,814.6 to 3,835.8 km.
  outline = Outline(signal, berlin(), View { width: 1, height: 1, range_km: 10_000 })
  survey = Survey { signal, transmitter: berlin(), max_hops: 1, outline }
  (distance_km, zone) = each(
    (0.0, Zone.skip),
    (3814.5, Zone.skip),
    (3815.0, Zone.reached(1)),
    (3835.0, Zone.reached(1)),
    (3836.0, Zone.unreachable),
  )
  expect survey.zone_at(Polar { bearing: each(0.0, -100.0), distance_km }) == zone
}

test "a traced bearing has its own skip distance, and one between two has the longer" {
  outline = Outline { skips_km: [100, 300, none, none, 700, 200, 200, 500] }
  (bearing, skip_km) = each(
    (0.0, 100.0),
    (1.0, 300.0),
    (45.0, 300.0),
    (89.0, 300.0),
    (180.0, 700.0),
    (-179.0, 700.0),
    (-135.0, 200.0),
    (-1.0, 500.0),
  )
  expect outline.contains(Polar { bearing, distance_km: skip_km - 0.001 })
  expect not outline.contains(Polar { bearing, distance_km: skip_km })
  expect not outline.contains(Polar { bearing: each(90.0, 100.0, 135.0), distance_km: 0.0 })
}

test "wherever one hop can end on the map, the bearings are a pixel or a kilometer apart" (
  view: View,
) {
  // With these lumps, the layer can be 450 km high, where the longest hop is 4,654 km.
  farthest_km = min(view.center_of(0, 0).distance_km, 4654.0)
  gap_km = tau * farthest_km / F64(bearing_count(signal_at(14.0, 1.0), view))
  expect gap_km <= max(view.km_per_pixel(), 1.0)
}

type TinySide = Int where 1 <= it <= 2

test "any numbers that the command accepts make a map" (
  frequency_mhz: layer.Positive,
  critical_mhz: layer.Positive,
  height_km: layer.Positive,
  lumpiness: layer.Lumpiness,
  latitude: earth.Latitude,
  width: TinySide,
  height: TinySide,
  range_km: Range,
) {
  signal = Signal { frequency_mhz, layer: Layer(critical_mhz, height_km, lumpiness, 1) }
  image = draw(signal, Site(latitude, 180.0), 12, View { width, height, range_km })
  expect image.pixels.size == width * height
}

test "a huge map traces no more than one bearing for each kilometer around the longest hop" {
  view = View { width: 1_000_000, height: 1_000_000, range_km: 10_000 }
  expect Outline(signal_at(5.0), berlin(), view).skips_km.size == 24_104
}
