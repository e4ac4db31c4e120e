// Writes binary PPM (P6) images.

pub data Color { red: u8, green: u8, blue: u8 }

// The bound only keeps the arithmetic in range. Memory runs out long before a square reaches it.
pub type Side = Int where 1 <= it <= 1_000_000

// The pixels go by rows, from the top left.
pub data Image { width: Side, height: Side, pixels: List<Color> }
  where pixels.size == width * height

pub fn Image.encode(self) -> List<u8> {
  spec header = "P6\n{@width} {@height}\n255\n"
  spec start = header.size
  claim result.size == start + 3 * @width * @height
  claim result[..start] == header.bytes
  claim every i, color in @pixels {
    result[start + 3 * i] == color.red
      and result[start + 3 * i + 1] == color.green
      and result[start + 3 * i + 2] == color.blue
  }

  var bytes = "P6\n{@width} {@height}\n255\n".into_bytes()
  bytes.reserve(3 * @pixels.size)
  for color in @pixels {
    bytes.push(color.red)
    bytes.push(color.green)
    bytes.push(color.blue)
  }

  bytes
}

test "the header gives the width first, and the pixels follow as red, green and blue" {
  pixels: List<Color> = [
    Color { red: 1, green: 2, blue: 3 },
    Color { red: 10, green: 0, blue: 255 },
  ]
  expect Image { width: 2, height: 1, pixels }.encode()
    == concat(["P6\n2 1\n255\n", [1, 2, 3, 10, 0, 255]])
}
