import ./helpers { SideUpTo8, from_berlin, signal_at }
import ./palette
import ./view { Range, View }

test "the skip zone ends at the skip distance, and a gap beyond it is unreachable" {
  // By the textbook, one hop lands from 3,814.6 to 3,835.8 km.
  signal = signal_at(23.6075)
  (distance_km, reception) = each(
    (0.0, Reception.skip),
    (3814.5, Reception.skip),
    (3814.9, Reception.heard(1)),
    (3836.0, Reception.unreachable),
    (7650.0, Reception.heard(2)),
    (11_475.0, Reception.unreachable),
  )
  expect at(from_berlin(signal, 2), Polar { bearing: 10.0, distance_km }) == reception
}

test "a spot goes by its own bearing, and one where nothing lands has no skip zone" {
  signal = signal_at(23.72, 0.6, 1)
  expect at(from_berlin(signal, 4), Polar { bearing: 90.0, distance_km: 1500.0 }) == :skip
  expect at(from_berlin(signal, 4), Polar { bearing: 0.0, distance_km: 1500.0 }) == :unreachable
}

test "the highest usable frequency leaves out the counts that are too low" {
  // At this distance, one hop leaves at 4.2 degrees, two at 17.9 and three at 28.1.
  place = Polar { bearing: 90.0, distance_km: 3002.26 }
  (min_takeoff, expected) = each((4.0, "22.96"), (5.0, "16.76"), (18.0, "12.99"), (29.0, "none"))
  highest =
    prospects(from_berlin(signal_at(14.0, min_takeoff: min_takeoff), 3), place).highest_usable
  expect (highest.map(step => step.printed()) else "none") == expected
}

test "a spot at a pixel's center has that pixel's hop count" (
  seed: u64,
  max_hops: Hops,
  width: SideUpTo8,
  height: SideUpTo8,
  range_km: Range,
) {
  signal = signal_at(14.0, 0.6, seed)
  view = View { width, height, range_km }
  for i, color in coverage.draw(from_berlin(signal, max_hops), view).pixels {
    place = view.center_of(i % width, i / width)
    if place.distance_km > earth.antipode_km { continue }
    reception = at(from_berlin(signal, max_hops), place)
    for hops in 1..=12 {
      expect (reception == :heard(hops)) == (color == palette.swatch(:reached(hops)).color)
    }
  }
}
