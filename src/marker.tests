import ./ppm { Color, Side }

// Marks a blank map, and spells each row with # for a marker and . for the map.
fn picture(width: Side, height: Side, at: [(Int, Int)]) -> Text {
  blank = Color { red: 1, green: 2, blue: 3 }
  orange = Color { red: 255, green: 100, blue: 0 }
  var image = Image { width, height, pixels: List.filled(width * height, blank) }
  overlay(edit image, Set.of(at.map(((column, row)) => Pixel { column, row })))
  expect image.pixels.all(color => color == blank or color == orange)
  image.pixels.chunks(width)
    .map(row => row.map(color => if color == blank { "." } else { "#" }).join(""))
    .join("\n")
}

test "a marker is a hollow square, eleven pixels wide and two thick" {
  expected = """
    ..............
    ..###########.
    ..###########.
    ..##.......##.
    ..##.......##.
    ..##.......##.
    ..##.......##.
    ..##.......##.
    ..##.......##.
    ..##.......##.
    ..###########.
    ..###########.
    ..............
    """
  expect picture(14, 13, [(7, 6)]) == expected
}

test "a marker is cut off at the edges, and doesn't wrap around" {
  expected = """
    ....##..........
    ....##....######
    ....##....######
    ....##....##....
    ######....##....
    ######....##....
    ..........##....
    """
  expect picture(16, 7, [(0, 0), (15, 6)]) == expected
  expect picture(1, 1, [(0, 0)]) == "."
}

test "no marker covers a neighbor's pixel, whichever comes first" {
  (first, second) = each((5, 10), (10, 5))
  expect picture(16, 1, [(first, 0), (second, 0)]) == "##....#..#....##"
}
