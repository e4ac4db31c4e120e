// A slow, plain version of the whole program, to test it against. It shares only the noise library
// with the real one, and traces rays as straight lines, with no angle of incidence.
import extra/perlin

const radius_km = 6371.0

pub data Model {
  latitude: F64 = 52.5,
  longitude: F64 = 13.4,
  frequency_mhz: F64,
  critical_mhz: F64 = 7.0,
  height_km: F64 = 300.0,
  lumpiness: F64 = 0.6,
  seed: u64 = 1,
  max_hops: Int = 4,
  width: Int,
  height: Int,
  range_km: Int = 10_000,
}

pub fn Model.arguments(self) -> Text {
  "--lat {@latitude} --lon {@longitude} -f {@frequency_mhz} --critical {@critical_mhz} "
    + "--layer-height {@height_km} --lumpiness {@lumpiness} --seed {@seed} "
    + "--max-hops {@max_hops} --size {@width}x{@height} --range {@range_km}"
}

fn turned(x: F64, y: F64, degrees: F64) -> (F64, F64) {
  angle = degrees.to_radians()
  (x * angle.cos() - y * angle.sin(), x * angle.sin() + y * angle.cos())
}

// Returns the layer's critical frequency and height there. It finds the place as if the transmitter
// were at 0 N 0 E, and then turns the globe.
fn Model.layer_at(self, bearing: F64, distance_km: F64) -> (F64, F64) {
  arc = distance_km / radius_km
  (north, east) = turned(arc.sin(), 0.0, bearing)
  (outward, z) = turned(arc.cos(), north, @latitude)
  (x, y) = turned(outward, east, @longitude)

  grid_spacing = 4000.0 / radius_km
  critical = perlin.Noise { grid_spacing, seed: @seed, octaves: 3 }.sample_3d(x, y, z)
  height = perlin.Noise { grid_spacing, seed: ~@seed, octaves: 2 }.sample_3d(x, y, z)
  (@critical_mhz * (1.0 + @lumpiness * critical), @height_km * (1.0 + @lumpiness * height / 2.0))
}

fn Model.lands(self, bearing: F64, distance_km: F64, hops: Int) -> Bool {
  length_km = distance_km / F64(hops)
  half_arc = length_km / 2.0 / radius_km
  for index in 0..hops {
    (critical_mhz, height_km) = @layer_at(bearing, F64(index) * length_km + length_km / 2.0)

    // The ray leaves (0, R), and the layer's vertical is (sin, cos) of half the hop's arc.
    x = (radius_km + height_km) * half_arc.sin()
    y = (radius_km + height_km) * half_arc.cos() - radius_km
    steepness = (x * half_arc.sin() + y * half_arc.cos()) / x.hypot(y)
    if y < 0.0 or @frequency_mhz * steepness > critical_mhz { return false }
  }

  true
}

pub fn Model.fewest_hops(self, bearing: F64, distance_km: F64) -> Int? {
  for hops in 1..=@max_hops {
    if @lands(bearing, distance_km, hops) { return hops }
  }

  none
}

fn Model.is_ray_above_ground(self, bearing: F64, length_km: F64) -> Bool {
  (_, height_km) = @layer_at(bearing, length_km / 2.0)
  (radius_km + height_km) * (length_km / 2.0 / radius_km).cos() >= radius_km
}

pub fn Model.skip_km(self, bearing: F64) -> Int? {
  // No hop is longer than two straight lines from the layer's top to the horizon.
  top_km = radius_km + @height_km * (1.0 + @lumpiness / 2.0)
  limit_km = 2.0 * (top_km.powi(2) - radius_km.powi(2)).sqrt()
  var was_above = true
  for km in 0..=20_015 {
    if F64(km) > limit_km { break }
    if @lands(bearing, F64(km), 1) { return km }

    // The horizon can cut a landing short, so the kilometer that it's in is tried every 10 cm.
    is_above = @is_ray_above_ground(bearing, F64(km))
    if is_above != was_above {
      for step in 1..10_000 {
        if @lands(bearing, F64(km) - F64(step) / 10_000.0, 1) { return km }
      }
    }

    was_above = is_above
  }

  none
}

pub fn Model.pixel_km(self) -> F64 { F64(2 * @range_km) / F64(min(@width, @height)) }

// Returns the bearing, from 0 to 360, and the distance of a pixel's center.
pub fn Model.locate(self, column: Int, row: Int) -> (F64, F64) {
  east = F64(2 * column + 1 - @width) / 2.0
  north = F64(@height - 2 * row - 1) / 2.0
  if east == 0.0 and north == 0.0 { return (0.0, 0.0) }  // The transmitter counts as north.
  bearing = (90.0 - north.atan2(east).to_degrees()).floor_mod(360.0)
  (bearing, (east * east + north * north).sqrt() * @pixel_km())
}
