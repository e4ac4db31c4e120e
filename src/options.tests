test "a size is one side or two" {
  expect MapSize.read("640x480") == MapSize { width: 640, height: 480 }
  expect MapSize.read("7") == MapSize { width: 7, height: 7 }
  expect MapSize.read(each("", "0", "5x", "x5", "5x0", "5x5x5", "-5", "1.5", "1000001")) is none
}
