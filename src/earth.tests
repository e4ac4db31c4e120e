fn km_apart(place: Place, latitude: Latitude, longitude: Longitude) -> F64 {
  (place - Site(latitude, longitude).place).length() * radius_km
}

test "a quarter of the way around from 0 N 0 E" {
  site = Site(0.0, 0.0)
  quarter = antipode_km / 2.0
  expect km_apart(site.route(0.0).place_at(quarter), 90.0, 0.0) < 0.001
  expect km_apart(site.route(90.0).place_at(quarter), 0.0, 90.0) < 0.001
  expect km_apart(site.route(180.0).place_at(quarter), -90.0, 0.0) < 0.001
  expect km_apart(site.route(270.0).place_at(quarter), 0.0, -90.0) < 0.001
}

test "New York is 5,570 km from London, on a bearing of 288.3 degrees" {
  expect km_apart(Site(51.507, -0.128).route(288.3).place_at(5570.0), 40.713, -74.006) < 5.0
}

test "south from the north pole follows the given meridian" {
  expect km_apart(Site(90.0, 30.0).route(180.0).place_at(antipode_km / 2.0), 0.0, 30.0) < 0.001
}

test "every route stays on the ground, and reaches the antipode" (
  latitude: Latitude,
  longitude: Longitude,
  bearing: u16,
  distance_km: u16,
) {
  site = Site(latitude, longitude)
  route = site.route(F64(bearing))
  expect route.place_at(F64(distance_km)).length().is_near(1.0, 1e-12)
  expect (route.place_at(antipode_km) + site.place).length() < 1e-12
}
