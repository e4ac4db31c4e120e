// The map's geometry. It's azimuthal equidistant: the transmitter is at the center, north is up,
// and each pixel's bearing and distance from the center are true.
import ./earth { Polar }
import ./ppm { Side }

pub type Range = Int
  where 1 <= it <= earth.antipode_whole_km, "must be from 1 to 20016, the antipode"

// `range_km` is the distance from the center to the nearest edge.
pub data View { width: Side, height: Side, range_km: Range }

pub fn View.km_per_pixel(self) -> F64 { 2.0 * F64(@range_km) / F64(min(@width, @height)) }

pub fn View.center_of(self, column: Int, row: Int) -> Polar {
  east = F64(column) + 0.5 - F64(@width) / 2.0
  north = F64(@height) / 2.0 - F64(row) - 0.5
  Polar {
    bearing: east.atan2(north).to_degrees(),
    distance_km: east.hypot(north) * @km_per_pixel(),
  }
}

pub data Pixel { column: Int, row: Int }

// Returns the pixel that contains a place, or none if that's outside the image. On a border, it's
// the right or the lower one.
pub fn View.pixel_at(self, place: Polar) -> Pixel? {
  claim if result is some(pixel) { 0 <= pixel.column < @width and 0 <= pixel.row < @height }

  // The axes can be borders, and a quarter or half turn in radians is slightly off them.
  angle = place.bearing.to_radians()
  east = if place.bearing.abs() == 180.0 { 0.0 } else { angle.sin() }
  north = if place.bearing.abs() == 90.0 { 0.0 } else { angle.cos() }
  pixels_out = place.distance_km / @km_per_pixel()
  Pixel {
    column: try (F64(@width) / 2.0 + pixels_out * east).floor().to_int(0, @width - 1),
    row: try (F64(@height) / 2.0 - pixels_out * north).floor().to_int(0, @height - 1),
  }
}

pub fn View.passes_antipode(self) -> Bool { @center_of(0, 0).distance_km > earth.antipode_km }
