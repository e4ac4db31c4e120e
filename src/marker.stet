// Hollow squares that show where the receivers are.
import ./earth { Site }
import ./palette
import ./ppm { Image }
import ./receiver { Receiver }
import ./view { Pixel, View }

// A square is eleven pixels wide and two thick.
const outer = 5
const inner = 4

// The pixels of the receivers that are on the map.
pub fn centers(transmitter: Site, view: View, receivers: [Receiver]) -> Set<Pixel> {
  Set.of(receivers.filter_map(receiver => view.pixel_at(transmitter.path_to(receiver.site()))))
}

// Whether a pixel is on the square around `center`, and isn't a receiver's own.
spec fn is_on_square(center: Pixel, centers: Set<Pixel>, column: Int, row: Int) -> Bool {
  4 <= max((column - center.column).abs(), (row - center.row).abs()) <= 5
    and not centers.has(Pixel { column, row })
}

pub spec fn is_marked(centers: Set<Pixel>, column: Int, row: Int) -> Bool {
  any center in centers { is_on_square(center, centers, column, row) }
}

// Whether `image` is `before`, with the square drawn as far as the pixel at `end`.
spec fn is_drawn_to(
  image: Image,
  before: Image,
  center: Pixel,
  centers: Set<Pixel>,
  end: Int,
) -> Bool {
  image.width == before.width and image.height == before.height and every i, color in image.pixels {
    is_covered = i < end and is_on_square(center, centers, i % image.width, i / image.width)
    color == if is_covered { palette.swatch(:receiver).color } else { before.pixels[i] }
  }
}

fn draw_square(edit image: Image, center: Pixel, centers: Set<Pixel>) {
  claim is_drawn_to(image, old image, center, centers, image.pixels.size)

  color = palette.swatch(:receiver).color
  for row in max(center.row - outer, 0)..min(center.row + outer + 1, image.height) {
    for column in max(center.column - outer, 0)..min(center.column + outer + 1, image.width) {
      invariant is_drawn_to(image, old image, center, centers, row * image.width + column)

      is_hollow = max((column - center.column).abs(), (row - center.row).abs()) < inner
      if is_hollow or centers.has(Pixel { column, row }) { continue }
      image.pixels[row * image.width + column] = color
    }
  }
}

pub fn overlay(edit image: Image, centers: Set<Pixel>) {
  claim image.width == old image.width and image.height == old image.height

  // The markers' pixels turn orange, and every other one is left alone.
  claim every i, color in image.pixels {
    is_covered = is_marked(centers, i % image.width, i / image.width)
    color == if is_covered { palette.swatch(:receiver).color } else { (old image.pixels)[i] }
  }

  // What happens at a receiver still shows.
  claim every i, color in image.pixels {
    if centers.has(Pixel { column: i % image.width, row: i / image.width }) {
      color == (old image.pixels)[i]
    }
  }

  for center in centers {
    invariant every i, color in image.pixels {
      (column, row) = (i % image.width, i / image.width)
      is_covered = any done in centers {
        not _rest.has(done) and is_on_square(done, centers, column, row)
      }

      color == if is_covered { palette.swatch(:receiver).color } else { (old image.pixels)[i] }
    }

    draw_square(edit image, center, centers)
  }
}
