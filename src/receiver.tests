fn expect_place(text: Str, latitude: F64, longitude: F64) {
  receiver = Receiver.read(text) else panic("{text} was refused")
  expect "{receiver}" == text
  expect receiver.latitude.is_near(latitude, 1e-12) and receiver.longitude.is_near(longitude, 1e-12)
}

test "coordinates are written as for --lat and --lon, with the same limits" {
  expect_place("51.5,-0.1", 51.5, -0.1)
  expect_place("-90,-180", -90.0, -180.0)
  expect_place("+90.0,1.8e2", 90.0, 180.0)
  expect_place("-.5,3", -0.5, 3.0)
  expect Receiver.read(each("90.5,0", "-90.01,0", "0,180.01", "0,-181", "nan,0", "0,inf")) is none
}

test "a locator is the center of its square, in any case" {
  expect_place(each("IO91", "io91", "iO91"), 51.5, -1.0)
  expect_place(each("io91wm", "IO91WM", "Io91wM"), 51.0 + 31.25 / 60.0, -7.5 / 60.0)
  expect_place("AA00", -89.5, -179.0)
  expect_place("RR99", 89.5, 179.0)
  expect_place("AA00aa", -90.0 + 1.25 / 60.0, -180.0 + 2.5 / 60.0)
  expect_place("RR99xx", 90.0 - 1.25 / 60.0, 180.0 - 2.5 / 60.0)
}

test "anything else is refused" {
  expect Receiver.read(each("", ",", "5", "5,", ",5", "5,5,5", "5, 5", " 5,5", "5N,5E")) is none
  expect Receiver.read(each("IO", "IO9", "IO91w", "IO91wm5", "IO91wm55", "IO91 ", "é91")) is none
}

test "each character of a locator has its own range" {
  allowed = ["abcdefghijklmnopqr", "0123456789", "abcdefghijklmnopqrstuvwx"]
  valid = each("IO91", "IO91wm")
  for at in 0..valid.size {
    for byte in u8(0)..128 {
      text = "{valid[..at]}{Char(byte)}{valid[at + 1..]}"
      expect (Receiver.read(text) is not none) == allowed[at / 2].has(byte.lower_ascii())
    }
  }
}
