const typical = Patch { critical_mhz: 7.0, height_km: 300.0 }

type Height = Int where 1 <= it <= 2000
type Takeoff = Int where 0 <= it <= 90

// Follows a straight ray from (0, R) until it meets the layer, and measures the hop that it makes.
// Returns the hop's length and the ray's angle of incidence.
fn shoot_ray(height_km: F64, takeoff_degrees: F64) -> (F64, F64) {
  dx = takeoff_degrees.to_radians().cos()
  dy = takeoff_degrees.to_radians().sin()
  shell = 6371.0 + height_km
  reach = ((6371.0 * dy).powi(2) + shell.powi(2) - 6371.0.powi(2)).sqrt() - 6371.0 * dy
  x = reach * dx
  y = 6371.0 + reach * dy
  (2.0 * 6371.0 * x.atan2(y), (y * dx - x * dy).atan2(x * dx + y * dy))
}

test "a 300 km layer has the textbook's cap, longest hop and factor for 3,000 km" {
  expect incidence_cap(300.0).to_degrees().is_near(72.75, 0.01)
  expect longest_km(300.0).is_near(3836.0, 1.0)
  expect (1.0 / incidence(300.0, 3000.0).cos()).is_near(3.28, 0.01)
}

test "straight up, the limit is the critical frequency itself" {
  expect is_usable(7.0, typical, 0.0)
  expect not is_usable(7.001, typical, 0.0)
}

test "the curve of the earth refuses what a flat earth would allow" {
  // On a flat earth, this hop would carry 35.7 MHz.
  expect is_usable(22.9, typical, 3000.0)
  expect not is_usable(23.0, typical, 3000.0)
}

test "no frequency gets past the horizon in one hop" {
  expect is_usable(1.0, typical, 3835.0)
  expect not is_usable(1.0, typical, each(3837.0, 10_000.0, 20_015.0))
}

test "the angle and the highest frequency match a ray's" (height: Height, takeoff: Takeoff) {
  height_km = F64(height)
  (length_km, angle) = shoot_ray(height_km, F64(takeoff))
  expect incidence(height_km, length_km).is_near(angle, 1e-9)
  expect Ray { height_km, length_km }.takeoff_degrees().is_near(F64(takeoff), 1e-9)

  // A ray along the horizon is right at the limit, so step a millimeter inside it.
  inside_km = length_km - 1e-6
  patch = Patch { critical_mhz: 7.0, height_km }
  expect is_usable(6.9999 / angle.cos(), patch, inside_km)
  expect not is_usable(7.0001 / angle.cos(), patch, inside_km)
}

test "nothing does better than a ray along the horizon" (height: Height, length: u16) {
  height_km = F64(height)
  length_km = F64(length)
  (horizon_km, widest) = shoot_ray(height_km, 0.0)
  expect longest_km(height_km).is_near(horizon_km, 1e-6)
  expect incidence(height_km, length_km) <= widest + 1e-9
  expect not is_usable(7.0001 / widest.cos(), Patch { critical_mhz: 7.0, height_km }, length_km)
}

test "the longest hop leaves along the horizon, with no minus sign" {
  for height in 1..=2000 {
    ray = Ray { height_km: F64(height), length_km: longest_km(F64(height)) }
    expect ray.takeoff_degrees().to_fixed(1) == "0.0"
  }
}

test "a ray is too low only if it's below the minimum, by however little" {
  (length_km, _) = shoot_ray(300.0, 5.0)
  ray = Ray { height_km: 300.0, length_km }
  exact = ray.takeoff_degrees()
  expect not ray.is_too_low(each(0.0, 4.999, exact))
  expect ray.is_too_low(each(F64.from_bits(exact.bits() + 1), 5.001, 90.0))
}

test "a minimum of 0 allows the longest hop, and one of 90 only straight up" (height: Height) {
  height_km = F64(height)
  expect not Ray { height_km, length_km: longest_km(height_km) }.is_too_low(0.0)
  expect not Ray { height_km, length_km: 0.0 }.is_too_low(90.0)
  expect Ray { height_km, length_km: 1e-6 }.is_too_low(90.0)
}
