// What the tests of several modules share.
import ./earth { Site }
import ./hop { MinTakeoff }
import ./layer { Layer, Lumpiness }
import ./ppm { Color, Image, Side }
import ./setup { Setup }
import ./signal { Hops, Signal }

// Ranges for generated values.
pub type Megahertz = Int where 3 <= it <= 30
pub type LayerHeight = Int where 100 <= it <= 600
pub type SideUpTo2 = Int where 1 <= it <= 2
pub type SideUpTo8 = Int where 1 <= it <= 8
pub type SideUpTo40 = Int where 1 <= it <= 40

pub fn berlin() -> Site { Site(52.5, 13.4) }

// A signal under a layer of 7 MHz and 300 km, which is smooth unless it's given a lumpiness.
pub fn signal_at(
  frequency_mhz: F64,
  lumpiness: Lumpiness = 0.0,
  seed: u64 = 0,
  min_takeoff: MinTakeoff = 0.0,
) -> Signal {
  Signal { frequency_mhz, layer: Layer(7.0, 300.0, lumpiness, seed), min_takeoff }
}

pub fn from_berlin(signal: Signal, max_hops: Hops) -> Setup {
  Setup { signal, transmitter: berlin(), max_hops }
}

// Has `draw` draw on a blank map, in no color but `ink`. Spells each row with # for the ink and .
// for the map.
pub fn picture(width: Side, height: Side, ink: Color, draw: fn(edit Image)) -> Text {
  blank = Color { red: 1, green: 2, blue: 3 }
  var image = Image { width, height, pixels: List.filled(width * height, blank) }
  draw(edit image)
  expect image.pixels.all(color => color == blank or color == ink)
  image.pixels.chunks(width)
    .map(row => row.map(color => if color == blank { "." } else { "#" }).join(""))
    .join("\n")
}
