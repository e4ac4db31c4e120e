import ./ppm { Color }

// Lays the grid over a blank map, and spells each row with # for the grid and . for the map.
fn picture(view: View) -> Text {
  blank = Color { red: 1, green: 2, blue: 3 }
  pixels = List.filled(view.width * view.height, blank)
  var image = Image { width: view.width, height: view.height, pixels }
  overlay(edit image, view)
  image.pixels.chunks(view.width)
    .map(row => {
      row.map(color => if color == blank { "." } else { "#" }).join("")
    })
    .join("\n")
}

test "the rings are at their true distances, and the lines are on the eight bearings" {
  view = View { width: 101, height: 101, range_km: 5050 }  // A pixel is 100 km.
  expect is_on_grid(view, 50 + 12, 50 - 16) and is_on_grid(view, 50 - 32, 50 + 24)
  expect not is_on_grid(view, 50 + each(11, 13), 50 - 16)
  expect is_on_grid(view, 50 + each(-9, 0, 9), 50 + each(-9, 0, 9))
  expect not is_on_grid(view, 50 + 9, 50 + 1)
}

test "nothing is drawn past the antipode" {
  view = View { width: 101, height: 101, range_km: 20_016 }
  expect is_on_grid(view, 50 + 32, 50 + 32)
  expect not is_on_grid(view, 50 + 48, 50 + 48)
}

test "a wide map has round rings and dashed lines" {
  // A pixel is 10 km, and the rings are 50 km apart.
  expected = """
    ....#...............#....
    ...#......#####......#...
    ...#.....#.....#.....#...
    ..#.....##..#..##.....#..
    ..#....#..#.#.#..#....#..
    ..#....#...###...#....#..
    .####..#.#######.#..####.
    ..#....#...###...#....#..
    ..#....#..#.#.#..#....#..
    ..#.....##..#..##.....#..
    ...#.....#.....#.....#...
    ...#......#####......#...
    ....#...............#....
    """
  expect picture(View { width: 25, height: 13, range_km: 65 }) == expected
}
