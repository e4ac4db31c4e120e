import ./earth { Site }
import ./helpers { berlin }

test "north is up, east is right, and the range is to the nearest edge" {
  view = View { width: 9, height: 5, range_km: 250 }
  expect view.center_of(4, 2).distance_km == 0.0
  expect view.center_of(4, 0) == Polar { bearing: 0.0, distance_km: 200.0 }
  expect view.center_of(8, 2) == Polar { bearing: 90.0, distance_km: 400.0 }
  expect view.center_of(4, 3) == Polar { bearing: 180.0, distance_km: 100.0 }
  expect view.center_of(3, 2) == Polar { bearing: -90.0, distance_km: 100.0 }
}

test "with even sides, the transmitter is where the four middle pixels meet" {
  view = View { width: 4, height: 2, range_km: 100 }
  (column, row, bearing) = each((2, 0, 45.0), (2, 1, 135.0), (1, 1, -135.0), (1, 0, -45.0))
  expect view.center_of(column, row).bearing == bearing
  expect view.center_of(column, row).distance_km.is_near(70.711, 0.001)
}

test "a tall map takes its scale from its width" {
  view = View { width: 5, height: 9, range_km: 250 }
  expect view.center_of(4, 4) == Polar { bearing: 90.0, distance_km: 200.0 }
  expect view.center_of(2, 0) == Polar { bearing: 0.0, distance_km: 400.0 }
}

test "a pixel's bearing and distance lead from the middle of the map to the middle of the pixel" (
  view: View,
  across: Size,
  down: Size,
) {
  (column, row) = (across % view.width, down % view.height)
  place = view.center_of(column, row)
  to_nearest_edge = min(F64(view.width) / 2.0, F64(view.height) / 2.0)
  pixels_out = place.distance_km / F64(view.range_km) * to_nearest_edge
  x = F64(view.width) / 2.0 + pixels_out * place.bearing.to_radians().sin()
  y = F64(view.height) / 2.0 - pixels_out * place.bearing.to_radians().cos()
  expect x.is_near(F64(column) + 0.5, 1e-6) and y.is_near(F64(row) + 0.5, 1e-6)
}

test "a pixel contains its own center, and those just past the edges are off the map" (
  view: View,
  across: Size,
  down: Size,
) {
  (column, row) = (across % view.width, down % view.height)
  expect view.pixel_at(view.center_of(column, row)) == Pixel { column, row }
  for (x, y) in [(-1, row), (view.width, row), (column, -1), (column, view.height)] {
    expect view.pixel_at(view.center_of(x, y)) is none
  }
}

test "a place on a border is in the right or the lower pixel, even if that's off the map" {
  view = View { width: 4, height: 2, range_km: 100 }
  (bearing, distance_km, pixel): (F64, F64, Pixel?) = each(
    (0.0, 0.0, some(Pixel { column: 2, row: 1 })),
    (0.0, 100.0, some(Pixel { column: 2, row: 0 })),
    (90.0, 199.0, some(Pixel { column: 3, row: 1 })),
    (-90.0, 200.0, some(Pixel { column: 0, row: 1 })),
    (90.0, 200.0, none),
    (180.0, 100.0, none),
  )
  expect view.pixel_at(Polar { bearing, distance_km }) == pixel
}

test "rounding doesn't move a place off the transmitter's meridian, or off due east or west" {
  tall = View { width: 2, height: 10_000, range_km: 5 }
  wide = View { width: 10_000, height: 2, range_km: 5 }
  for degrees in -89..=89 {
    other = F64(degrees) + 0.3
    for longitude in [13.4, -166.6] {
      expect tall.pixel_at(berlin().path_to(Site(other, longitude)))?.column == 1
    }

    expect wide.pixel_at(Site(0.0, 13.4).path_to(Site(0.0, 2.0 * other)))?.row == 1
    expect wide.pixel_at(Site(other, 13.4).path_to(Site(0.0, -76.6)))?.row == 1
  }
}

// If one were off by a rounding error, it could take the skip distance of the next traced bearing.
test "a pixel on a printed bearing is on it exactly" {
  view = View { width: 1001, height: 1001, range_km: 10_000 }
  steps = [(-1, 1), (-1, 0), (-1, -1), (0, -1), (1, -1), (1, 0), (1, 1), (0, 1)]
  for point, (right, down) in steps {
    for step in 1..=500 {
      expect view.center_of(500 + right * step, 500 + down * step).bearing == F64(45 * point - 135)
    }
  }
}
