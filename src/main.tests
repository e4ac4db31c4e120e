// What the command prints and draws: first its table, and then its map. The other tests that run it
// are in main_receivers.tests, main_model.tests, options.tests and delivery.tests.
import server/scenarios { CommandResult, read_file_bytes, run_command }
import ./earth { Site }
import ./layer { Layer }
import ./signal { Signal }
import ./skip
import ./tool { saved_map, saved_pixels, with_tool }

// The part of the output that gives each bearing's skip distance.
fn skip_column(arguments: Str) -> List<Text> {
  run = run_command("{arguments} --size 1 -o map.ppm")
  expect run.exit_code == 0 and run.stderr == ""
  run.stdout.lines()[1..9].map(line => "{line[6..].trim()}")
}

test "a smooth layer has the same skip distance on all eight bearings" with scenarios {
  printed = """
    Bearing  Skip distance
    N  000   1127 km
    NE 045   1127 km
    E  090   1127 km
    SE 135   1127 km
    S  180   1127 km
    SW 225   1127 km
    W  270   1127 km
    NW 315   1127 km

    The transmitter is at the center, north is up, and the nearest edge is 10000 km away.
    1 hop              #fad750 yellow
    2 hops             #78c864 green
    3 hops             #28a0a0 teal
    4 hops             #3c6ec8 blue
    skip zone          #be3237 red
    unreachable        #2a2f3e dark gray

    """
  with_tool(() => {
    expect run_command("--lat -33.9 --lon -70.6 -f 14 --lumpiness 0 --size 1 -o map.ppm")
      == CommandResult { stdout: printed }
  })
}

// The lumpy answers here and in test/run.sh are pinned, since people keep a seed to get its map
// back.
test "the example in README.md prints its table" with scenarios {
  expected: List<Text> = [
    "1806 km", "1203 km", "1113 km", "1173 km", "1962 km", "2130 km", "1968 km", "1835 km",
  ]
  with_tool(() => {
    expect skip_column("--lat 52.5 --lon 13.4 -f 18.1 --grid") == expected
  })
}

test "a low frequency has no skip zone, and a high one never comes down" with scenarios {
  with_tool(() => {
    expect skip_column("--lat 0 --lon 0 -f 3.5").all(skip => skip == "0 km (no skip zone)")
    expect skip_column("--lat 0 --lon 0 -f 50").all(skip => skip == "the signal never comes down")
  })
}

test "each line is for its own bearing, under the layer that was asked for" with scenarios {
  signal = Signal { frequency_mhz: 14.0, layer: Layer(8.0, 350.0, 0.6, 5) }
  expected = List.filled_by(8, i => {
    route = Site(52.0, 13.0).route(45.0 * F64(i))
    "{skip.first_landing_km(signal, route) else panic("14 MHz lands")} km"
  })

  expect Set.of(expected).size == 8
  with_tool(() => {
    layer_options = "--critical 8 --layer-height 350 --lumpiness 0.6 --seed 5"
    expect skip_column("--lat 52 --lon 13 -f 14 {layer_options}") == expected
  })
}

test "the file is its header and then three bytes for each pixel" with scenarios {
  // The pixels are 2,000 km apart.
  red: [u8; 3] = [190, 50, 55]
  yellow: [u8; 3] = [250, 215, 80]
  green: [u8; 3] = [120, 200, 100]
  gray: [u8; 3] = [42, 47, 62]
  with_tool(() => {
    expect saved_map("--lat 0 --lon 0 -f 14 --lumpiness 0 --max-hops 2 --size 9x1 --range 1000")
      == concat(["P6\n9 1\n255\n", gray, green, green, yellow, red, yellow, green, green, gray])
  })
}

test "the default layer and seed still give the same picture" with scenarios {
  expected = """
    #.....4.44..33333....44......#
    .....444434..3..3.433.44......
    ....44443.3..2222.4333.444....
    ....44433332....2223333444....
    ....44.333222..2..22333344....
    ....44.3322222111222233344....
    ...44433322.11111122233.44....
    ...44433322.1sss1122..3.44....
    ....4443322211ss11222.3344....
    ......43322211s11222233344....
    .....433322..111.2223..4.4....
    ....4.333..2222.2222.334.4....
    ....4443..3.222..223...444....
    ....44.....32222233333..4.....
    .....4....43433..33334........
    #........443333.33344444.....#
    """
  marks: Map<Text, Text> = Map.of_pairs([
    ("fad750", "1"),
    ("78c864", "2"),
    ("28a0a0", "3"),
    ("3c6ec8", "4"),
    ("be3237", "s"),
    ("2a2f3e", "."),
    ("000000", "#"),
  ])
  with_tool(() => {
    pixels = saved_pixels("--lat 52.5 --lon 13.4 -f 18.1", 30, 16)
    rows = pixels.chunks(30).map(row => row.map(color => marks.get(color) else "?").join(""))
    expect rows.join("\n") == expected
  })
}

test "the same options give the same map, and another seed or place gives another" with scenarios {
  with_tool(() => {
    first = saved_map("--lat 52 --lon 13 -f 18 --size 16 --seed 1")
    expect saved_map("--lat 52 --lon 13 -f 18 --size 16 --seed 1") == first
    expect saved_map("--lat 52 --lon 13 -f 18 --size 16 --seed 2") != first
    expect saved_map("--lat 52 --lon 90 -f 18 --size 16 --seed 1") != first
  })
}

test "a grid is drawn and explained if it's asked for" with scenarios {
  with_tool(() => {
    run = run_command("--lat 0 --lon 0 -f 1 --size 1 --grid -o map.ppm")
    expect run.stdout.ends_with("#ffffff white\nThe rings are 2000 km apart.\n")
    expect read_file_bytes("map.ppm") == concat(["P6\n1 1\n255\n", [255, 255, 255]])
  })
}
