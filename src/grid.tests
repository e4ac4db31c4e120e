import ./helpers { SideUpTo40, picture }
import ./ppm { Color }

fn drawn_grid(view: View) -> Text {
  white = Color { red: 255, green: 255, blue: 255 }
  picture(view.width, view.height, white, (edit image) => overlay(edit image, view))
}

test "the rings are at their true distances, and the lines are on the eight bearings" {
  view = View { width: 101, height: 101, range_km: 5050 }  // A pixel is 100 km.
  expect is_on_grid(view, 50 + 12, 50 - 16) and is_on_grid(view, 50 - 32, 50 + 24)
  expect not is_on_grid(view, 50 + each(11, 13), 50 - 16)
  expect is_on_grid(view, 50 + each(-9, 0, 9), 50 + each(-9, 0, 9))
  expect not is_on_grid(view, 50 + 9, 50 + 1)
}

test "nothing is drawn past the antipode" {
  view = View { width: 101, height: 101, range_km: 20_016 }
  expect is_on_grid(view, 50 + 32, 50 + 32)
  expect not is_on_grid(view, 50 + 48, 50 + 48)
}

test "a wide map has round rings and dashed lines" {
  // A pixel is 10 km, and the rings are 50 km apart.
  expected = """
    ....#...............#....
    ...#......#####......#...
    ...#.....#.....#.....#...
    ..#.....##..#..##.....#..
    ..#....#..#.#.#..#....#..
    ..#....#...###...#....#..
    .####..#.#######.#..####.
    ..#....#...###...#....#..
    ..#....#..#.#.#..#....#..
    ..#.....##..#..##.....#..
    ...#.....#.....#.....#...
    ...#......#####......#...
    ....#...............#....
    """
  expect drawn_grid(View { width: 25, height: 13, range_km: 65 }) == expected
}

// How far a pixel's center is from the nearest ring, and from the nearest of the eight bearings.
fn pixels_off(view: View, column: Int, row: Int) -> (F64, F64) {
  place = view.center_of(column, row)
  spacing_km = F64(ring_spacing_km(view.range_km))
  inside_km = place.distance_km.floor_mod(spacing_km)
  outside_km = spacing_km - inside_km
  ring_km = if place.distance_km < spacing_km { outside_km } else { min(inside_km, outside_km) }

  turn = place.bearing.floor_mod(45.0)
  line_km = place.distance_km * min(turn, 45.0 - turn).to_radians().sin()
  (ring_km / view.km_per_pixel(), line_km / view.km_per_pixel())
}

fn expect_true_grid(view: View) {
  for row, marks in drawn_grid(view).lines() {
    for column, mark in marks.bytes {
      (off_ring, off_line) = pixels_off(view, column, row)
      if view.center_of(column, row).distance_km > earth.antipode_km {
        expect mark == '.'
      } else if off_ring < 0.499 {
        expect mark == '#'
      } else if mark == '#' {
        expect min(off_ring, off_line) < 0.501
      }
    }
  }
}

test "the rings are whole, and no mark is over half a pixel from a ring or a bearing" (
  width: SideUpTo40,
  height: SideUpTo40,
  range_km: Range,
) {
  expect_true_grid(View { width, height, range_km })
}

test "the grid is true whether the sides are odd or even" {
  expect_true_grid(View { width: each(60, 61), height: each(40, 41), range_km: 20_016 })
  expect_true_grid(View { width: 10, height: 10, range_km: 1001 })
}

test "each of the eight bearings has its dashes, on a map with even sides" {
  marks = drawn_grid(View { width: 120, height: 100, range_km: 1000 })
  (column, row) =
    each((60, 41), (68, 41), (69, 50), (69, 59), (60, 59), (51, 58), (51, 50), (51, 41))
  expect marks.lines()[row][column] == '#'
}
