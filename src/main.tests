// These tests run the real main on a simulated machine.
import server/scenarios { CommandResult, check_all_or_nothing, read_file_bytes, run_command }

fn with_tool(scene: fn()) { scenarios.run(main, autostart: false, scene) }

// The part of the output that gives each bearing's skip distance.
fn skip_column(arguments: Str) -> List<Text> {
  run = run_command("{arguments} --size 1 -o map.ppm")
  expect run.exit_code == 0 and run.stderr == ""
  run.stdout.lines()[1..9].map(line => "{line[6..].trim()}")
}

test "a smooth layer has the same skip distance on all eight bearings" with scenarios {
  printed = """
    Bearing  Skip distance
    N  000   1127 km
    NE 045   1127 km
    E  090   1127 km
    SE 135   1127 km
    S  180   1127 km
    SW 225   1127 km
    W  270   1127 km
    NW 315   1127 km

    The transmitter is at the center, north is up, and the nearest edge is 10000 km away.
    1 hop              #fad750 yellow
    2 hops             #78c864 green
    3 hops             #28a0a0 teal
    4 hops             #3c6ec8 blue
    skip zone          #be3237 red
    unreachable        #2a2f3e dark gray

    """
  with_tool(() => {
    expect run_command("--lat -33.9 --lon -70.6 -f 14 --lumpiness 0 --size 1 -o map.ppm")
      == CommandResult { stdout: printed }
  })
}

test "a low frequency has no skip zone, and a high one never comes down" with scenarios {
  with_tool(() => {
    expect skip_column("--lat 0 --lon 0 -f 3.5").all(skip => skip == "0 km (no skip zone)")
    expect skip_column("--lat 0 --lon 0 -f 50").all(skip => skip == "the signal never comes down")
  })
}

test "each line is for its own bearing, under the layer that was asked for" with scenarios {
  signal = Signal { frequency_mhz: 14.0, layer: Layer(8.0, 350.0, 0.6, 5) }
  expected = List.filled_by(8, i => {
    "{signal.skip_km(Site(52.0, 13.0).route(45.0 * F64(i))) else panic("14 MHz lands")} km"
  })

  expect Set.of(expected).size == 8
  with_tool(() => {
    layer_options = "--critical 8 --layer-height 350 --lumpiness 0.6 --seed 5"
    expect skip_column("--lat 52 --lon 13 -f 14 {layer_options}") == expected
  })
}

test "a value that's out of range is refused, by its option's name" with scenarios {
  (arguments, complaint) = each(
    ("--lat 90.1 --lon 0 -f 14", "--lat: must be from -90 to 90"),
    ("--lat 0 --lon -181 -f 14", "--lon: must be from -180 to 180"),
    ("--lat 0 --lon 0 -f 0", "--frequency: must be above 0"),
    ("--lat 0 --lon 0 -f 14 --critical -1", "--critical: must be above 0"),
    ("--lat 0 --lon 0 -f 14 --layer-height 0", "--layer-height: must be above 0"),
    ("--lat 0 --lon 0 -f 14 --lumpiness 1.1", "--lumpiness: must be from 0 to 1"),
    ("--lat 0 --lon 0 -f 14 --max-hops 0", "--max-hops: must be from 1 to 12"),
    ("--lat 0 --lon 0 -f 14 --max-hops 13", "--max-hops: must be from 1 to 12"),
    ("--lat 0 --lon 0 -f 14 --range 20017", "--range: must be from 1 to 20016, the antipode"),
  )
  with_tool(() => {
    expect run_command("{arguments} -o map.ppm")
      == CommandResult { exit_code: 2, stderr: "skipmap: {complaint} (see --help)\n" }
    expect read_file_bytes("map.ppm") is none
  })
}

test "a size is one side or two" {
  expect MapSize.read("640x480") == MapSize { width: 640, height: 480 }
  expect MapSize.read("7") == MapSize { width: 7, height: 7 }
  expect MapSize.read(each("", "0", "5x", "x5", "5x0", "5x5x5", "-5", "1.5", "1000001")) is none
}

fn saved_map(arguments: Str) -> List<u8> {
  expect run_command("{arguments} -o map.ppm").exit_code == 0
  read_file_bytes("map.ppm") else panic("the map wasn't saved")
}

test "the file is its header and then three bytes for each pixel" with scenarios {
  // The pixels are 2,000 km apart.
  red: [u8; 3] = [190, 50, 55]
  yellow: [u8; 3] = [250, 215, 80]
  green: [u8; 3] = [120, 200, 100]
  gray: [u8; 3] = [42, 47, 62]
  with_tool(() => {
    expect saved_map("--lat 0 --lon 0 -f 14 --lumpiness 0 --max-hops 2 --size 9x1 --range 1000")
      == concat(["P6\n9 1\n255\n", gray, green, green, yellow, red, yellow, green, green, gray])
  })
}

test "the same options give the same map, and another seed or place gives another" with scenarios {
  with_tool(() => {
    first = saved_map("--lat 52 --lon 13 -f 18 --size 16 --seed 1")
    expect saved_map("--lat 52 --lon 13 -f 18 --size 16 --seed 1") == first
    expect saved_map("--lat 52 --lon 13 -f 18 --size 16 --seed 2") != first
    expect saved_map("--lat 52 --lon 90 -f 18 --size 16 --seed 1") != first
  })
}

test "a map that can't be saved is reported" with scenarios {
  with_tool(() => {
    expect run_command("--lat 0 --lon 0 -f 7 --size 1 -o missing/map.ppm") == CommandResult {
      exit_code: 1,
      stderr: "skipmap: \"missing/map.ppm\": no such file or folder\n",
    }
  })
}

test "whatever fails, the file is the old map or the new one" with scenarios {
  with_tool(() => {
    _ = saved_map("--lat 0 --lon 0 -f 1 --size 2")
    check_all_or_nothing("--lat 0 --lon 0 -f 1 --size 3 -o map.ppm")
  })
}

test "a grid is drawn and explained if it's asked for" with scenarios {
  with_tool(() => {
    run = run_command("--lat 0 --lon 0 -f 1 --size 1 --grid -o map.ppm")
    expect run.stdout.ends_with("#ffffff white\nThe rings are 2000 km apart.\n")
    expect read_file_bytes("map.ppm") == concat(["P6\n1 1\n255\n", [255, 255, 255]])
  })
}
