// What a pixel can show, and its color.
import ./ppm { Color }
import ./signal { Hops }

pub type Zone =
  | reached(Hops)
  | skip         // nearer than the first landing on its bearing
  | unreachable  // anywhere else that the signal doesn't land
  | off_globe    // beyond the antipode, which a wide map's corners can be
  | grid         // a ring or a line that's drawn over the map
  | receiver     // the marker that's drawn around one

pub data Swatch { name: Text, color: Color }

fn rgb(name: Str, red: u8, green: u8, blue: u8) -> Swatch {
  Swatch { name, color: Color { red, green, blue } }
}

// The first six counts, which usually cover the earth, run from warm to cool. The rest repeat those
// hues in paler tints.
pub table swatch(zone: Zone) -> Swatch {
  :reached(1)  => rgb("yellow", 250, 215, 80)
  :reached(2)  => rgb("green", 120, 200, 100)
  :reached(3)  => rgb("teal", 40, 160, 160)
  :reached(4)  => rgb("blue", 60, 110, 200)
  :reached(5)  => rgb("violet", 135, 90, 200)
  :reached(6)  => rgb("magenta", 205, 100, 190)
  :reached(7)  => rgb("pale yellow", 255, 243, 190)
  :reached(8)  => rgb("pale green", 195, 235, 185)
  :reached(9)  => rgb("pale teal", 150, 220, 220)
  :reached(10) => rgb("pale blue", 165, 190, 240)
  :reached(11) => rgb("pale violet", 205, 180, 240)
  :reached(12) => rgb("pale pink", 245, 200, 225)
  :skip        => rgb("red", 190, 50, 55)
  :unreachable => rgb("dark gray", 42, 47, 62)
  :off_globe   => rgb("black", 0, 0, 0)
  :grid        => rgb("white", 255, 255, 255)
  :receiver    => rgb("orange", 255, 100, 0)
}

pub proof fn no_color_is_shared(a: Zone, b: Zone) {
  claim (swatch(a).color == swatch(b).color) == (a == b)
}

test "any two zones look different, and have different names" (a: Zone, b: Zone) {
  if a == b { return }
  first = swatch(a).color
  second = swatch(b).color
  expect (Int(first.red) - second.red).abs()
      + (Int(first.green) - second.green).abs()
      + (Int(first.blue) - second.blue).abs()
    >= 50
  expect swatch(a).name != swatch(b).name
}
