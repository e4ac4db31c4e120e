fn km_apart(place: Place, latitude: Latitude, longitude: Longitude) -> F64 {
  (place - Site(latitude, longitude).place).length() * radius_km
}

test "a quarter of the way around from 0 N 0 E" {
  site = Site(0.0, 0.0)
  quarter = antipode_km / 2.0
  expect km_apart(site.route(0.0).place_at(quarter), 90.0, 0.0) < 0.001
  expect km_apart(site.route(90.0).place_at(quarter), 0.0, 90.0) < 0.001
  expect km_apart(site.route(180.0).place_at(quarter), -90.0, 0.0) < 0.001
  expect km_apart(site.route(270.0).place_at(quarter), 0.0, -90.0) < 0.001
}

test "New York is 5,570 km from London, on a bearing of 288.3 degrees" {
  expect km_apart(Site(51.507, -0.128).route(288.3).place_at(5570.0), 40.713, -74.006) < 5.0
}

test "south from the north pole follows the given meridian" {
  expect km_apart(Site(90.0, 30.0).route(180.0).place_at(antipode_km / 2.0), 0.0, 30.0) < 0.001
}

test "every route stays on the ground, and reaches the antipode" (
  latitude: Latitude,
  longitude: Longitude,
  bearing: u16,
  distance_km: u16,
) {
  site = Site(latitude, longitude)
  route = site.route(F64(bearing))
  expect route.place_at(F64(distance_km)).length().is_near(1.0, 1e-12)
  expect (route.place_at(antipode_km) + site.place).length() < 1e-12
}

test "the path from London to New York is the short one" {
  path = Site(51.507, -0.128).path_to(Site(40.713, -74.006))
  expect path.distance_km.is_near(5570.0, 0.5) and path.bearing.is_near(288.3 - 360.0, 0.05)
}

test "the path to a place leads there" (from: (Latitude, Longitude), to: (Latitude, Longitude)) {
  site = Site(from.0, from.1)
  path = site.path_to(Site(to.0, to.1))
  expect 0.0 <= path.distance_km <= antipode_km

  // Counting a place as north can move it by two meters.
  allowed_km = if 0.001 < path.distance_km < antipode_km - 0.001 { 1e-9 } else { 0.002001 }
  expect km_apart(site.route(path.bearing).place_at(path.distance_km), to.0, to.1) < allowed_km
}

test "within a meter of the site or its antipode is north, and just beyond that isn't" {
  meter = (0.001 / radius_km).to_degrees()
  site = Site(0.0, 20.0)
  (longitude, bearing_beyond) = each((20.0, 90.0), (-160.0, -90.0))
  expect site.path_to(Site(0.0, longitude + each(0.0, 0.99 * meter))).bearing == 0.0
  expect site.path_to(Site(0.0, longitude + 1.01 * meter)).bearing == bearing_beyond
}

test "two ways to write one place are no distance apart" {
  here = Polar { bearing: 0.0, distance_km: 0.0 }
  expect Site(12.3, 180.0).path_to(Site(12.3, -180.0)) == here
  expect Site(90.0, 13.4).path_to(Site(90.0, -77.0)) == here
}
