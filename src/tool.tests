// Helpers for the tests that run the real main on a simulated machine.
import codec
import server/scenarios { read_file_bytes, run_command }
import ./main

pub fn with_tool(scene: fn()) { scenarios.run(main.main, autostart: false, scene) }

pub fn saved_map(arguments: Str) -> List<u8> {
  expect run_command("{arguments} -o map.ppm").exit_code == 0
  read_file_bytes("map.ppm") else panic("the map wasn't saved")
}

// A saved map's colors by rows, in hex as the legend gives them. The file has to be the header for
// this size, and then just those pixels.
pub fn read_pixels(name: Str, width: Int, height: Int) -> List<Text> {
  file = read_file_bytes(name) else panic("the map wasn't saved")
  header = "P6\n{width} {height}\n255\n"
  expect file.starts_with(header) and file.size == header.size + 3 * width * height
  file[header.size..].chunks(3).map(rgb => codec.hex(rgb))
}

pub fn saved_pixels(arguments: Str, width: Int, height: Int) -> List<Text> {
  expect run_command("{arguments} --size {width}x{height} -o map.ppm").exit_code == 0
  read_pixels("map.ppm", width, height)
}

// Turns the pixels orange whose positions in the list are marked.
pub fn with_markers(pixels: [Text], is_marked: fn(Int) -> Bool) -> List<Text> {
  List.filled_by(pixels.size, i => if is_marked(i) { "ff6400" } else { pixels[i] })
}
