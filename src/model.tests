// A slow, plain version of the whole program, to test it against. It shares only the noise library
// with the real one, and traces rays as straight lines, with no angle of incidence.
import extra/perlin

const radius_km = 6371.0

pub data Model {
  latitude: F64 = 52.5,
  longitude: F64 = 13.4,
  frequency_mhz: F64,
  critical_mhz: F64 = 7.0,
  height_km: F64 = 300.0,
  lumpiness: F64 = 0.6,
  seed: u64 = 1,
  max_hops: Int = 4,
  min_takeoff: F64 = 0.0,
  width: Int,
  height: Int,
  range_km: Int = 10_000,
}

pub fn Model.arguments(self) -> Text {
  "--lat {@latitude} --lon {@longitude} -f {@frequency_mhz} --critical {@critical_mhz} "
    + "--layer-height {@height_km} --lumpiness {@lumpiness} --seed {@seed} "
    + "--max-hops {@max_hops} --size {@width}x{@height} --range {@range_km}"
    + (if @min_takeoff == 0.0 { "" } else { " --min-takeoff {@min_takeoff}" })
}

fn turned(x: F64, y: F64, degrees: F64) -> (F64, F64) {
  angle = degrees.to_radians()
  (x * angle.cos() - y * angle.sin(), x * angle.sin() + y * angle.cos())
}

// Returns the layer's critical frequency and height there. It finds the place as if the transmitter
// were at 0 N 0 E, and then turns the globe.
fn Model.layer_at(self, bearing: F64, distance_km: F64) -> (F64, F64) {
  arc = distance_km / radius_km
  (north, east) = turned(arc.sin(), 0.0, bearing)
  (outward, z) = turned(arc.cos(), north, @latitude)
  (x, y) = turned(outward, east, @longitude)

  grid_spacing = 4000.0 / radius_km
  critical = perlin.Noise { grid_spacing, seed: @seed, octaves: 3 }.sample_3d(x, y, z)
  height = perlin.Noise { grid_spacing, seed: ~@seed, octaves: 2 }.sample_3d(x, y, z)
  (@critical_mhz * (1.0 + @lumpiness * critical), @height_km * (1.0 + @lumpiness * height / 2.0))
}

// The takeoff angle is negative if the hop is too long.
data TracedRay { highest_mhz: F64, takeoff_degrees: F64 }

// Traces hop number `index`, from 0, when each hop is `length_km` long.
fn Model.trace_ray(self, bearing: F64, length_km: F64, index: Int) -> TracedRay {
  (critical_mhz, height_km) = @layer_at(bearing, F64(index) * length_km + length_km / 2.0)

  // The ray leaves (0, R), and the layer's vertical is (sin, cos) of half the hop's arc.
  half_arc = length_km / 2.0 / radius_km
  x = (radius_km + height_km) * half_arc.sin()
  y = (radius_km + height_km) * half_arc.cos() - radius_km
  steepness = (x * half_arc.sin() + y * half_arc.cos()) / x.hypot(y)
  TracedRay { highest_mhz: critical_mhz / steepness, takeoff_degrees: y.atan2(x).to_degrees() }
}

fn Model.lands(self, bearing: F64, distance_km: F64, hops: Int) -> Bool {
  for index in 0..hops {
    ray = @trace_ray(bearing, distance_km / F64(hops), index)
    if ray.takeoff_degrees < 0.0 or @frequency_mhz > ray.highest_mhz { return false }
    if index == 0 and ray.takeoff_degrees < @min_takeoff { return false }
  }

  true
}

pub fn Model.fewest_hops(self, bearing: F64, distance_km: F64) -> Int? {
  for hops in 1..=@max_hops {
    if @lands(bearing, distance_km, hops) { return hops }
  }

  none
}

pub fn Model.skip_km(self, bearing: F64) -> Int? {
  // No hop is longer than two straight lines from the layer's top to the horizon.
  top_km = radius_km + @height_km * (1.0 + @lumpiness / 2.0)
  limit_km = 2.0 * (top_km.powi(2) - radius_km.powi(2)).sqrt()
  var was_above = true
  for km in 0..=20_015 {
    if F64(km) > limit_km { break }
    if @lands(bearing, F64(km), 1) { return km }

    // The lowest ray can cut a landing short, so the kilometer that it's in is tried every 10 cm.
    is_above = @trace_ray(bearing, F64(km), 0).takeoff_degrees >= @min_takeoff
    if is_above != was_above {
      for step in 1..10_000 {
        if @lands(bearing, F64(km) - F64(step) / 10_000.0, 1) { return km }
      }
    }

    was_above = is_above
  }

  none
}

pub fn Model.pixel_km(self) -> F64 { F64(2 * @range_km) / F64(min(@width, @height)) }

// Returns the bearing, from 0 to 360, and the distance of a pixel's center.
pub fn Model.locate(self, column: Int, row: Int) -> (F64, F64) {
  east = F64(2 * column + 1 - @width) / 2.0
  north = F64(@height - 2 * row - 1) / 2.0
  if east == 0.0 and north == 0.0 { return (0.0, 0.0) }  // The transmitter counts as north.
  bearing = (90.0 - north.atan2(east).to_degrees()).floor_mod(360.0)
  (bearing, (east * east + north * north).sqrt() * @pixel_km())
}

// Returns the bearing, from 0 to 360, and the distance of a place. It turns the globe until the
// transmitter is at 0 N 0 E.
fn Model.path_to(self, latitude: F64, longitude: F64) -> (F64, F64) {
  (level, z) = turned(1.0, 0.0, latitude)
  (outward, east) = turned(level, 0.0, longitude - @longitude)
  (up, north) = turned(outward, z, -@latitude)
  aside_km = radius_km * east.hypot(north)
  if aside_km < 0.001 { return (0.0, radius_km * up.sign().acos()) }
  ((90.0 - north.atan2(east).to_degrees()).floor_mod(360.0), radius_km * up.acos())
}

// Returns the column and the row. The nudge settles a place that's on a border.
fn Model.pixel_of(self, latitude: F64, longitude: F64) -> (Int, Int)? {
  (bearing, distance_km) = @path_to(latitude, longitude)
  (north, east) = turned(distance_km / @pixel_km(), 0.0, bearing)
  (x, y) = (F64(@width) / 2.0 + east + 1e-7, F64(@height) / 2.0 - north + 1e-7)
  if x < 0.0 or y < 0.0 { return none }
  (try x.to_int(0, @width - 1), try y.to_int(0, @height - 1))
}

pub fn Model.is_marked(self, receivers: [(F64, F64)], column: Int, row: Int) -> Bool {
  steps_away = receivers.filter_map(((latitude, longitude)) => {
    (x, y) = try @pixel_of(latitude, longitude)
    max((x - column).abs(), (y - row).abs())
  })

  not steps_away.has(0) and (steps_away.has(4) or steps_away.has(5))
}

fn counted(hops: Int) -> Text {
  if hops == 1 { "1 hop" } else { "{hops} hops" }
}

pub fn Model.block(self, latitude: F64, longitude: F64) -> Text {
  (bearing, distance_km) = @path_to(latitude, longitude)
  degrees = if bearing >= 359.5 { "000" } else { bearing.to_fixed(0).pad_start(3, '0') }
  on_map = @pixel_of(latitude, longitude).map(((x, y)) => "at pixel {x},{y}") else "off the map"
  verdict = if @fewest_hops(bearing, distance_km) is some(hops) {
    "Heard by {counted(hops)}"
  } else if @skip_km(bearing) is some(km) and distance_km < F64(km) {
    "Not heard: skip zone"
  } else {
    "Not heard: unreachable"
  }

  var lines = "", figures = List<F64>()
  for hops in 1..=@max_hops {
    rays = List.filled_by(hops, index => @trace_ray(bearing, distance_km / F64(hops), index))
    if rays.any(ray => ray.takeoff_degrees < 0.0) {
      lines.add("  {counted(hops)}: too long\n")
      continue
    }

    weakest = rays.find_min_by(ray => ray.highest_mhz) else panic("there's a hop")
    mhz = (100.0 * rays[weakest].highest_mhz).floor() / 100.0
    is_too_low = rays[0].takeoff_degrees < @min_takeoff
    if not is_too_low { figures.push(mhz) }
    lines.add("  {counted(hops)}: up to {mhz.to_fixed(2)} MHz, ")
    lines.add("takeoff {rays[0].takeoff_degrees.to_fixed(1)} degrees, limited by hop {weakest + 1}")
    lines.add(if is_too_low { " (too low)\n" } else { "\n" })
  }

  highest = figures.max().map(mhz => "{mhz.to_fixed(2)} MHz") else "none"
  "To {latitude},{longitude}: {distance_km.to_fixed(0)} km on bearing {degrees}, {on_map}\n"
    + "  {verdict}\n  Highest usable frequency: {highest}\n{lines}"
}
