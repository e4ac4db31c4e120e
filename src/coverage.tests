import ./earth { Site }
import ./helpers { SideUpTo2, berlin, from_berlin, signal_at }
import ./layer { Layer }
import ./ppm { Color }
import ./view { Range }

fn color_of(zone: Zone) -> Color { palette.swatch(zone).color }

// Draws one row of pixels that are 1,000 km apart, and spells it from the transmitter eastward.
fn eastward_strip(signal: Signal, max_hops: Hops) -> Text {
  image = draw(from_berlin(signal, max_hops), View { width: 45, height: 1, range_km: 500 })
  var marks: Map<Color, Text> = Map.of_pairs([
    (color_of(:skip), "s"),
    (color_of(:unreachable), "."),
    (color_of(:off_globe), "#"),
  ])
  for hops in 1..=9 { marks[color_of(:reached(hops))] = "{hops}" }
  image.pixels[22..].map(color => marks.get(color) else "?").join("")
}

test "a smooth layer makes rings" {
  expect eastward_strip(signal_at(5.0), 12) == "111122223333444455556##"
  expect eastward_strip(signal_at(14.0), 3) == "ss1122223333.........##"
}

test "the gap after the first landing is unreachable, and isn't skip zone" {
  expect eastward_strip(signal_at(22.0), 3) == "sss1..223333.........##"
}

test "a signal that never comes down has no skip zone" {
  expect eastward_strip(signal_at(30.0), 12) == ".....................##"
}

test "on the eight bearings, the map agrees with the skip distance and the hop count" {
  signal = signal_at(each(7.0, 14.0, 24.0), 0.8, u64(each(1, 2)))
  image = draw(from_berlin(signal, 2), View { width: 51, height: 41, range_km: 4100 })
  steps = [(0, -1), (1, -1), (1, 0), (1, 1), (0, 1), (-1, 1), (-1, 0), (-1, -1)]
  for point, (right, down) in steps {
    route = berlin().route(45.0 * F64(point))
    skip_km = skip.first_landing_km(signal, route)
    for step in 1..=20 {
      distance_km = 200.0 * F64(step) * F64(right).hypot(F64(down))
      expected: Zone = if skip_km is some(km) and distance_km < F64(km) {
        :skip
      } else if signal.fewest_hops(route, distance_km, 2) is some(hops) {
        :reached(hops)
      } else {
        :unreachable
      }

      expect image.pixels[(20 + down * step) * 51 + 25 + right * step] == color_of(expected)
    }
  }
}

test "the skip zone meets the first landing with no unreachable specks" {
  view = View { width: 80, height: 80, range_km: 1800 }
  image = draw(from_berlin(signal_at(12.0, 0.4, u64(each(1..4))), 1), view)
  expect Set.of(image.pixels) == Set.of([color_of(:skip), color_of(:reached(1))])
}

test "the skip zone ends at the skip distance, even if the signal lands only just past it" {
  // By the textbook, this lands from 3,814.6 to 3,835.8 km.
  setup = from_berlin(signal_at(23.6075), 1)
  outline = Outline(setup, View { width: 1, height: 1, range_km: 10_000 })
  (distance_km, zone) = each(
    (0.0, Zone.skip),
    (3814.5, Zone.skip),
    (3815.0, Zone.reached(1)),
    (3835.0, Zone.reached(1)),
    (3836.0, Zone.unreachable),
  )
  expect zone_at(setup, outline, Polar { bearing: each(0.0, -100.0), distance_km }) == zone
}

test "a traced bearing has its own skip distance, and one between two has the longer" {
  outline = Outline { skips_km: [100, 300, none, none, 700, 200, 200, 500] }
  (bearing, skip_km) = each(
    (0.0, 100.0),
    (1.0, 300.0),
    (45.0, 300.0),
    (89.0, 300.0),
    (180.0, 700.0),
    (-179.0, 700.0),
    (-135.0, 200.0),
    (-1.0, 500.0),
  )
  expect outline.contains(Polar { bearing, distance_km: skip_km - 0.001 })
  expect not outline.contains(Polar { bearing, distance_km: skip_km })
  expect not outline.contains(Polar { bearing: each(90.0, 100.0, 135.0), distance_km: 0.0 })
}

test "wherever one hop can end on the map, the bearings are a pixel or a kilometer apart" (
  view: View,
) {
  // With these lumps, the layer can be 450 km high, where the longest hop is 4,654 km.
  farthest_km = min(view.center_of(0, 0).distance_km, 4654.0)
  gap_km = tau * farthest_km / F64(bearing_count(signal_at(14.0, 1.0), view))
  expect gap_km <= max(view.km_per_pixel(), 1.0)
}

test "any numbers that the command accepts make a map" (
  frequency_mhz: layer.Positive,
  critical_mhz: layer.Positive,
  height_km: layer.Positive,
  lumpiness: layer.Lumpiness,
  latitude: earth.Latitude,
  width: SideUpTo2,
  height: SideUpTo2,
  range_km: Range,
) {
  signal = Signal { frequency_mhz, layer: Layer(critical_mhz, height_km, lumpiness, 1) }
  setup = Setup { signal, transmitter: Site(latitude, 180.0), max_hops: 12 }
  image = draw(setup, View { width, height, range_km })
  expect image.pixels.size == width * height
}

test "a huge map traces no more than one bearing for each kilometer around the longest hop" {
  view = View { width: 1_000_000, height: 1_000_000, range_km: 10_000 }
  expect Outline(from_berlin(signal_at(5.0), 1), view).skips_km.size == 24_104
}
