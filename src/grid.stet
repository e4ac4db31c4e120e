// Range rings and bearing lines, for reading distances off the map.
import ./earth
import ./palette
import ./ppm { Image }
import ./view { Range, View }

// A round distance.
pub table ring_spacing_km(range_km: Range) -> Int {
  1..=5        => 1
  6..=9        => 2
  10..=50      => 10
  51..=250     => 50
  251..=500    => 100
  501..=1000   => 200
  1001..=2500  => 500
  2501..=5000  => 1000
  5001..=10000 => 2000
  else         => 5000
}

// A map always has a ring to measure by, and is never crowded with them.
pub proof fn one_to_five_rings_fit(range_km: Range) {
  claim ring_spacing_km(range_km) <= range_km <= 5 * ring_spacing_km(range_km)
}

pub fn is_on_grid(view: View, column: Int, row: Int) -> Bool {
  distance_km = view.center_of(column, row).distance_km
  if distance_km > earth.antipode_km { return false }

  spacing_km = F64(ring_spacing_km(view.range_km))
  ring_km = (distance_km / spacing_km).round() * spacing_km
  is_on_ring = ring_km > 0.0 and (distance_km - ring_km).abs() <= view.km_per_pixel() / 2.0

  // With even sides, the center is a pixel's top left corner. The line from southwest to northeast
  // goes through that corner, and not through the pixel.
  right = column - view.width / 2
  down = row - view.height / 2
  is_rising = column + row == (view.width + view.height - 1) / 2
  is_on_line = right == 0 or down == 0 or right == down or is_rising

  // The lines are dashed, so that they hide less.
  is_on_ring or (is_on_line and max(right.abs(), down.abs()) % 8 < 4)
}

pub fn overlay(edit image: Image, view: View) {
  require image.width == view.width, image.height == view.height
  claim image.width == view.width and image.height == view.height

  // The grid's pixels turn white, and every other one is left alone.
  claim every i, color in image.pixels {
    is_covered = is_on_grid(view, i % view.width, i / view.width)
    color == if is_covered { palette.swatch(:grid).color } else { (old image.pixels)[i] }
  }

  color = palette.swatch(:grid).color
  for i in 0..image.pixels.size {
    if is_on_grid(view, i % view.width, i / view.width) { image.pixels[i] = color }
  }
}
