import ./helpers { picture }
import ./ppm { Color, Side }

fn drawn_markers(width: Side, height: Side, at: [(Int, Int)]) -> Text {
  orange = Color { red: 255, green: 100, blue: 0 }
  pixels = Set.of(at.map(((column, row)) => Pixel { column, row }))
  picture(width, height, orange, (edit image) => overlay(edit image, pixels))
}

test "a marker is a hollow square, eleven pixels wide and two thick" {
  expected = """
    ..............
    ..###########.
    ..###########.
    ..##.......##.
    ..##.......##.
    ..##.......##.
    ..##.......##.
    ..##.......##.
    ..##.......##.
    ..##.......##.
    ..###########.
    ..###########.
    ..............
    """
  expect drawn_markers(14, 13, [(7, 6)]) == expected
}

test "a marker is cut off at the edges, and doesn't wrap around" {
  expected = """
    ....##..........
    ....##....######
    ....##....######
    ....##....##....
    ######....##....
    ######....##....
    ..........##....
    """
  expect drawn_markers(16, 7, [(0, 0), (15, 6)]) == expected
  expect drawn_markers(1, 1, [(0, 0)]) == "."
}

test "no marker covers a neighbor's pixel, whichever comes first" {
  (first, second) = each((5, 10), (10, 5))
  expect drawn_markers(16, 1, [(first, 0), (second, 0)]) == "##....#..#....##"
}
