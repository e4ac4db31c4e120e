// Hollow squares that show where the receivers are.
import ./coverage { Pixel, View }
import ./earth { Site }
import ./palette
import ./ppm { Image }
import ./receiver { Receiver }

// A square is eleven pixels wide and two thick.
const outer = 5
const inner = 4

// The pixels of the receivers that are on the map.
pub fn centers(transmitter: Site, view: View, receivers: [Receiver]) -> Set<Pixel> {
  Set.of(receivers.filter_map(receiver => view.pixel_at(transmitter.path_to(receiver.site()))))
}

pub spec fn is_marked(centers: Set<Pixel>, column: Int, row: Int) -> Bool {
  not centers.has(Pixel { column, row }) and any center in centers {
    4 <= max((column - center.column).abs(), (row - center.row).abs()) <= 5
  }
}

pub fn overlay(edit image: Image, centers: Set<Pixel>) {
  color = palette.swatch(:receiver).color
  for center in centers {
    for row in max(center.row - outer, 0)..min(center.row + outer + 1, image.height) {
      for column in max(center.column - outer, 0)..min(center.column + outer + 1, image.width) {
        is_hollow = max((column - center.column).abs(), (row - center.row).abs()) < inner
        if is_hollow or centers.has(Pixel { column, row }) { continue }
        image.pixels[row * image.width + column] = color
      }
    }
  }
}
