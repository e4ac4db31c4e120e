// These tests run the real main on a simulated machine.
import big
import server/scenarios { CommandResult, check_all_or_nothing, read_file_bytes, run_command }
import ./earth { Latitude, Longitude, Site }
import ./helpers { LayerHeight, Megahertz, SideUpTo8 }
import ./hop { MinTakeoff }
import ./layer { Layer, Lumpiness }
import ./model { Model }
import ./signal { Hops, Signal }
import ./skip
import ./tool { read_pixels, saved_map, saved_pixels, with_markers, with_tool }
import ./view { Range }

// The part of the output that gives each bearing's skip distance.
fn skip_column(arguments: Str) -> List<Text> {
  run = run_command("{arguments} --size 1 -o map.ppm")
  expect run.exit_code == 0 and run.stderr == ""
  run.stdout.lines()[1..9].map(line => "{line[6..].trim()}")
}

test "a smooth layer has the same skip distance on all eight bearings" with scenarios {
  printed = """
    Bearing  Skip distance
    N  000   1127 km
    NE 045   1127 km
    E  090   1127 km
    SE 135   1127 km
    S  180   1127 km
    SW 225   1127 km
    W  270   1127 km
    NW 315   1127 km

    The transmitter is at the center, north is up, and the nearest edge is 10000 km away.
    1 hop              #fad750 yellow
    2 hops             #78c864 green
    3 hops             #28a0a0 teal
    4 hops             #3c6ec8 blue
    skip zone          #be3237 red
    unreachable        #2a2f3e dark gray

    """
  with_tool(() => {
    expect run_command("--lat -33.9 --lon -70.6 -f 14 --lumpiness 0 --size 1 -o map.ppm")
      == CommandResult { stdout: printed }
  })
}

// The lumpy answers here and in test/run.sh are pinned, since people keep a seed to get its map
// back.
test "the example in README.md prints its table" with scenarios {
  expected: List<Text> = [
    "1806 km", "1203 km", "1113 km", "1173 km", "1962 km", "2130 km", "1968 km", "1835 km",
  ]
  with_tool(() => {
    expect skip_column("--lat 52.5 --lon 13.4 -f 18.1 --grid") == expected
  })
}

test "the default layer and seed still give the same picture" with scenarios {
  expected = """
    #.....4.44..33333....44......#
    .....444434..3..3.433.44......
    ....44443.3..2222.4333.444....
    ....44433332....2223333444....
    ....44.333222..2..22333344....
    ....44.3322222111222233344....
    ...44433322.11111122233.44....
    ...44433322.1sss1122..3.44....
    ....4443322211ss11222.3344....
    ......43322211s11222233344....
    .....433322..111.2223..4.4....
    ....4.333..2222.2222.334.4....
    ....4443..3.222..223...444....
    ....44.....32222233333..4.....
    .....4....43433..33334........
    #........443333.33344444.....#
    """
  marks: Map<Text, Text> = Map.of_pairs([
    ("fad750", "1"),
    ("78c864", "2"),
    ("28a0a0", "3"),
    ("3c6ec8", "4"),
    ("be3237", "s"),
    ("2a2f3e", "."),
    ("000000", "#"),
  ])
  with_tool(() => {
    pixels = saved_pixels("--lat 52.5 --lon 13.4 -f 18.1", 30, 16)
    rows = pixels.chunks(30).map(row => row.map(color => marks.get(color) else "?").join(""))
    expect rows.join("\n") == expected
  })
}

test "a low frequency has no skip zone, and a high one never comes down" with scenarios {
  with_tool(() => {
    expect skip_column("--lat 0 --lon 0 -f 3.5").all(skip => skip == "0 km (no skip zone)")
    expect skip_column("--lat 0 --lon 0 -f 50").all(skip => skip == "the signal never comes down")
  })
}

test "each line is for its own bearing, under the layer that was asked for" with scenarios {
  signal = Signal { frequency_mhz: 14.0, layer: Layer(8.0, 350.0, 0.6, 5) }
  expected = List.filled_by(8, i => {
    route = Site(52.0, 13.0).route(45.0 * F64(i))
    "{skip.first_landing_km(signal, route) else panic("14 MHz lands")} km"
  })

  expect Set.of(expected).size == 8
  with_tool(() => {
    layer_options = "--critical 8 --layer-height 350 --lumpiness 0.6 --seed 5"
    expect skip_column("--lat 52 --lon 13 -f 14 {layer_options}") == expected
  })
}

test "a value that's out of range is refused, by its option's name" with scenarios {
  (arguments, complaint) = each(
    ("--lat 90.1 --lon 0 -f 14", "--lat: must be from -90 to 90"),
    ("--lat 0 --lon -181 -f 14", "--lon: must be from -180 to 180"),
    ("--lat 0 --lon 0 -f 0", "--frequency: must be above 0"),
    ("--lat 0 --lon 0 -f 14 --critical -1", "--critical: must be above 0"),
    ("--lat 0 --lon 0 -f 14 --layer-height 0", "--layer-height: must be above 0"),
    ("--lat 0 --lon 0 -f 14 --lumpiness 1.1", "--lumpiness: must be from 0 to 1"),
    ("--lat 0 --lon 0 -f 14 --max-hops 0", "--max-hops: must be from 1 to 12"),
    ("--lat 0 --lon 0 -f 14 --max-hops 13", "--max-hops: must be from 1 to 12"),
    ("--lat 52.5 --lon 13.4 -f 18.1 --min-takeoff -1", "--min-takeoff: must be from 0 to 90"),
    ("--lat 52.5 --lon 13.4 -f 18.1 --min-takeoff 90.5", "--min-takeoff: must be from 0 to 90"),
    ("--lat 0 --lon 0 -f 14 --range 20017", "--range: must be from 1 to 20016, the antipode"),
  )
  with_tool(() => {
    expect run_command("{arguments} -o map.ppm")
      == CommandResult { exit_code: 2, stderr: "skipmap: {complaint} (see --help)\n" }
    expect read_file_bytes("map.ppm") is none
  })
}

test "a minimum takeoff angle that isn't a number is refused" with scenarios {
  angle = each("", "low", "5deg", "nan", "inf")
  with_tool(() => {
    run = run_command("--lat 0 --lon 0 -f 14 --min-takeoff={angle} -o map.ppm")
    expect run.exit_code == 2 and run.stdout == "" and run.stderr.contains("--min-takeoff")
    expect read_file_bytes("map.ppm") is none
  })
}

test "the file is its header and then three bytes for each pixel" with scenarios {
  // The pixels are 2,000 km apart.
  red: [u8; 3] = [190, 50, 55]
  yellow: [u8; 3] = [250, 215, 80]
  green: [u8; 3] = [120, 200, 100]
  gray: [u8; 3] = [42, 47, 62]
  with_tool(() => {
    expect saved_map("--lat 0 --lon 0 -f 14 --lumpiness 0 --max-hops 2 --size 9x1 --range 1000")
      == concat(["P6\n9 1\n255\n", gray, green, green, yellow, red, yellow, green, green, gray])
  })
}

test "the same options give the same map, and another seed or place gives another" with scenarios {
  with_tool(() => {
    first = saved_map("--lat 52 --lon 13 -f 18 --size 16 --seed 1")
    expect saved_map("--lat 52 --lon 13 -f 18 --size 16 --seed 1") == first
    expect saved_map("--lat 52 --lon 13 -f 18 --size 16 --seed 2") != first
    expect saved_map("--lat 52 --lon 90 -f 18 --size 16 --seed 1") != first
  })
}

test "a map that can't be saved is reported" with scenarios {
  with_tool(() => {
    expect run_command("--lat 0 --lon 0 -f 7 --size 1 -o missing/map.ppm") == CommandResult {
      exit_code: 1,
      stderr: "skipmap: \"missing/map.ppm\": no such file or folder\n",
    }
  })
}

test "whatever fails, the file is the old map or the new one" with scenarios {
  with_tool(() => {
    _ = saved_map("--lat 0 --lon 0 -f 1 --size 2")
    check_all_or_nothing("--lat 0 --lon 0 -f 1 --size 3 -o map.ppm")
  })
}

test "a grid is drawn and explained if it's asked for" with scenarios {
  with_tool(() => {
    run = run_command("--lat 0 --lon 0 -f 1 --size 1 --grid -o map.ppm")
    expect run.stdout.ends_with("#ffffff white\nThe rings are 2000 km apart.\n")
    expect read_file_bytes("map.ppm") == concat(["P6\n1 1\n255\n", [255, 255, 255]])
  })
}

// What a user reads from one run: the eight skip distances, and the legend's words for each pixel.
data Reading { skips_km: List<Int?>, meanings: List<Text> }

fn read_run(model: Model) -> Reading {
  run = run_command("{model.arguments()} -o map.ppm")
  expect run.exit_code == 0 and run.stderr == ""
  lines = run.stdout.lines()
  legend = Map.of(lines[11..], line => ("{line[20..26]}", "{line[..18].trim()}"))
  Reading {
    skips_km: lines[1..9].map(line => line[9..].trim().cut(' ').0.to_int()),
    meanings: read_pixels("map.ppm", model.width, model.height)
      .map(color => legend.get(color) else "unlisted"),
  }
}

// Checks the table and every pixel, except for where the skip zone ends between printed bearings.
fn expect_agreement(model: Model, reading: Reading) {
  expect reading.skips_km == List.filled_by(8, point => model.skip_km(45.0 * F64(point)))
  for i, meaning in reading.meanings {
    (bearing, distance_km) = model.locate(i % model.width, i / model.width)
    point = (bearing / 45.0).round().to_int_clamped(0, 8)
    if distance_km > 20_015.087 {
      expect meaning == "past the antipode"
    } else if model.fewest_hops(bearing, distance_km) is some(hops) {
      expect meaning == if hops == 1 { "1 hop" } else { "{hops} hops" }
    } else if bearing.is_near(45.0 * F64(point), 1e-9) {
      is_short = reading.skips_km[point % 8] is some(km) and distance_km < F64(km)
      expect meaning == if is_short { "skip zone" } else { "unreachable" }
    } else {
      expect meaning == "skip zone" or meaning == "unreachable"
    }
  }
}

test "under a lumpy layer, the table and every pixel agree with a model" with scenarios {
  (model, most_hops) = each(
    (Model { frequency_mhz: 18.1, width: 30, height: 30 }, "4 hops"),
    (Model { frequency_mhz: 18.1, min_takeoff: 5.0, width: 31, height: 31 }, "4 hops"),
    (Model { frequency_mhz: 14.0, max_hops: 1, width: 21, height: 31, range_km: 5000 }, "1 hop"),
    (Model { latitude: -90.0, frequency_mhz: 10.0, max_hops: 5, width: 41, height: 16 }, "5 hops"),
    (
      Model {
        latitude: -33.9,
        longitude: -170.0,
        frequency_mhz: 12.0,
        critical_mhz: 5.5,
        height_km: 75.0,
        lumpiness: 0.9,
        seed: 7,
        max_hops: 12,
        width: 25,
        height: 25,
        range_km: 20_016,
      },
      "12 hops",
    ),
  )
  with_tool(() => {
    reading = read_run(model)
    expect reading.meanings.has(most_hops)
    expect_agreement(model, reading)
  })
}

fn is_skipped(model: Model, bearing: F64, distance_km: F64) -> Bool {
  model.skip_km(bearing) is some(km) and distance_km < F64(km)
}

// Near the highest usable frequency, some bearings have holes, and on others nothing lands.
test "between the printed bearings, the skip zone's edge is within a pixel" with scenarios {
  model = Model {
    frequency_mhz: 23.0,
    lumpiness: 0.8,
    min_takeoff: each(0.0, 8.0),
    width: 24,
    height: 24,
    range_km: 3600,
  }

  with_tool(() => {
    reading = read_run(model)
    expect_agreement(model, reading)
    expect Set.of(reading.meanings).has("skip zone") and reading.skips_km.has(none)
    for i, meaning in reading.meanings {
      if meaning != "skip zone" and meaning != "unreachable" { continue }
      (bearing, distance_km) = model.locate(i % model.width, i / model.width)
      pixel_degrees = (model.pixel_km() / distance_km).to_degrees()
      expect [0.0, -0.25, 0.25, -0.5, 0.5, -0.75, 0.75, -1.0, 1.0].any(sideways => {
        is_skipped(model, bearing + sideways * pixel_degrees, distance_km)
          == (meaning == "skip zone")
      })
    }
  })
}

test "the transmitter's own pixel goes by the northward skip distance" with scenarios {
  model = Model {
    latitude: 0.0,
    longitude: 23.0,
    frequency_mhz: 21.0,
    critical_mhz: 7.5,
    height_km: 239.0,
    lumpiness: 0.7066839971735996,
    seed: 5,
    width: 1,
    height: 1,
  }

  with_tool(() => {
    reading = read_run(model)
    expect reading.skips_km[0] == 2816 and reading.skips_km[2] is none
    expect reading.meanings == ["skip zone"]
  })
}

test "a landing that's under a kilometer wide is in the table, as it's on the map" with scenarios {
  // Eastward, the signal only lands from 3,757.1 km to the horizon, short of 3,758 km.
  model = Model { frequency_mhz: 25.8, seed: 96, width: 7, height: 3, range_km: 5636 }
  with_tool(() => {
    reading = read_run(model)
    expect reading.meanings[7 + 4] == "1 hop"  // This pixel is 3,757.3 km to the east.
    expect reading.skips_km[2] == 3758
    expect_agreement(model, reading)
  })
}

type Degrees = Int where 1 <= it <= 90

test "generated options agree with the model too" (
  latitude: Latitude,
  longitude: Longitude,
  frequency: Megahertz,
  layer_height: LayerHeight,
  lumpiness: Lumpiness,
  seed: u64,
  max_hops: Hops,
  minimum: Degrees,
  width: SideUpTo8,
  height: SideUpTo8,
  range_km: Range,
) with scenarios {
  model = Model {
    latitude,
    longitude,
    frequency_mhz: F64(frequency),
    critical_mhz: 7.5,  // The model rounds differently, so it can't judge an exact tie.
    height_km: F64(layer_height),
    lumpiness,
    seed,
    max_hops,
    min_takeoff: each(0.0, F64(minimum)),
    width,
    height,
    range_km,
  }

  with_tool(() => expect_agreement(model, read_run(model)))
}

test "each receiver's block follows the legend, in the order given" with scenarios {
  with_tool(() => {
    receivers = "--to om89 --to -60,13.4 --to om89"
    run = run_command("--lat 52.5 --lon 13.4 -f 18.1 --size 20 {receivers} -o map.ppm")
    expect run.stdout.split_text("\n\n").list()[2..].map(block => "{block.cut('\n').0}") == [
      "To om89: 7426 km on bearing 055, at pixel 16,5",
      "To -60,13.4: 12509 km on bearing 180, off the map",
      "To om89: 7426 km on bearing 055, at pixel 16,5",
    ]
  })
}

test "a bad --to is refused, and no file is written" with scenarios {
  receivers = each("--to IO91 --to IO91wy", "--to 90.5,0", "--to=")
  complaint = "--to must be LAT,LON from -90,-180 to 90,180, or a locator like IO91 or IO91wm"
  with_tool(() => {
    expect run_command("--lat 52.5 --lon 13.4 -f 18.1 {receivers} -o map.ppm")
      == CommandResult { exit_code: 2, stderr: "skipmap: {complaint} (see --help)\n" }
    expect read_file_bytes("map.ppm") is none
  })
}

test "a block says whether the receiver hears the signal, even off the map" with scenarios {
  (place, verdict) = each(
    ("0,27", "Heard by 1 hop"),
    ("-60,0", "Heard by 2 hops"),
    ("0,-9", "Not heard: skip zone"),
    ("40,-0.2", "Not heard: unreachable"),
  )
  with_tool(() => {
    run = run_command("--lat 0 --lon 0 -f 22 --lumpiness 0 --size 1 --range 5000 --to {place} -o m")
    expect run.stdout.contains("\n  {verdict}\n")
  })
}

// The highest usable frequency in a run's only block, and whether that receiver hears the run.
fn read_block(arguments: Str) -> (Text, Bool) {
  run = run_command("{arguments} --size 1 -o map.ppm")
  expect run.exit_code == 0 and run.stderr == ""
  highest = run.stdout.cut_text("Highest usable frequency: ").1 else panic("there's no block")
  ("{highest.cut('\n').0.trim_suffix(" MHz")}", run.stdout.contains("\n  Heard by "))
}

fn expect_highest_is_exact(arguments: Str) {
  (highest, _) = read_block("{arguments} -f 14")
  if highest != "none" and highest != "0.00" {
    expect read_block("{arguments} -f {highest}") == (highest, true)
  }

  hundredths = big.Nat.parse_decimal(if highest == "none" { "0" } else { highest.replace(".", "") })
    else panic("it's a number")
  next = hundredths.add(big.Nat.from_u64(1))
  expect read_block("{arguments} -f {next}e-2") == (highest, false)
}

test "a receiver hears its highest usable frequency, and not 0.01 MHz more" (
  from: (Latitude, Longitude),
  to: (Latitude, Longitude),
  lumpiness: Lumpiness,
  seed: u64,
  max_hops: Hops,
  minimum: MinTakeoff,
) with scenarios {
  places = "--lat {from.0} --lon {from.1} --to {to.0},{to.1}"
  paths = "--max-hops {max_hops} --min-takeoff {each(0.0, minimum)}"
  with_tool(() => expect_highest_is_exact("{places} --lumpiness {lumpiness} --seed {seed} {paths}"))
}

test "the highest usable frequency is exact if the best count is too low, or all are"
    with scenarios {
  (minimum, highest) = each((5, "23.72"), (10, "18.27"), (15, "none"))
  arguments = "--lat 52.5 --lon 13.4 --to OM89 --min-takeoff {minimum}"
  with_tool(() => {
    expect read_block("{arguments} -f 18.1") == (highest, highest != "none")
    expect_highest_is_exact(arguments)
  })
}

test "the highest usable frequency is exact right on a step, and under extreme layers"
    with scenarios {
  set_time_limit(120s)
  layer_options = each(
    "--critical 4.35 --lumpiness 0",
    "--critical 0.29 --lumpiness 0",
    "--critical 0.001",
    "--critical 1e17",
    "--critical 1e300",
    "--layer-height 1e-300",
    "--layer-height 1.7e308",
  )
  place = each("10,20", "JK55")
  antenna = each("", "--min-takeoff 1e-300", "--min-takeoff 90")
  with_tool(() => {
    expect_highest_is_exact("--lat 10 --lon 20 --to {place} {layer_options} {antenna}")
  })
}

test "markers go over the grid, and nothing else in the image changes" with scenarios {
  // The pixels are 500 km apart. The last receiver is one pixel off the map, so it has no marker.
  options = "--lat 0 --lon 0 -f 14 --range 250 --grid"
  with_tool(() => {
    plain = saved_pixels(options, 21, 1)
    expected = with_markers(plain, column => column is 3 | 4 | 9 | 12 | 17 | 18)
    expect saved_pixels("{options} --to 0,-9 --to 0,13.5 --to 0,49.5", 21, 1) == expected
  })
}

test "the legend lists the marker after unreachable, even if none is on the map" with scenarios {
  with_tool(() => {
    run = run_command("--lat 0 --lon 0 -f 14 --size 1 --range 1 --grid --to IO91 -o map.ppm")
    expect run.stdout.contains("dark gray\nreceiver           #ff6400 orange\ngrid ")
  })
}

// Compares a run that has these receivers with one that has none, and the rest with the model.
fn expect_receivers_agree(model: Model, receivers: [(F64, F64)]) {
  plain = run_command("{model.arguments()} -o plain.ppm").stdout
  var expected_text = plain.replace("dark gray\n", "dark gray\nreceiver           #ff6400 orange\n")
  var arguments = model.arguments()
  for (latitude, longitude) in receivers {
    arguments.add(" --to {latitude},{longitude}")
    expected_text.add("\n{model.block(latitude, longitude)}")
  }

  expected_pixels = with_markers(read_pixels("plain.ppm", model.width, model.height), i => {
    model.is_marked(receivers, i % model.width, i / model.width)
  })

  expect run_command("{arguments} -o map.ppm") == CommandResult { stdout: expected_text }
  expect read_pixels("map.ppm", model.width, model.height) == expected_pixels
}

test "receivers all over the globe agree with the model" with scenarios {
  latitude = each(52.0, 0.0, -90.0)
  min_takeoff = each(0.0, 7.5, 90.0)
  model = Model {
    latitude,
    longitude: 10.0,
    frequency_mhz: 14.0,
    min_takeoff,
    width: 60,
    height: 41,
  }

  var receivers: List<(F64, F64)> = [(latitude, 10.0), (-latitude, -170.0), (latitude + 3.0, 15.0)]
  for north in [-90.0, -71.0, -33.0, 0.0, 45.0, 89.0] {
    for east in [-180.0, -80.0, 10.0, 33.0, 100.0] { receivers.push((north, east)) }
  }

  with_tool(() => expect_receivers_agree(model, receivers))
}

// The model rounds differently, so it can't judge a near tie. Whole numbers keep clear of those.
type WholeLatitude = Int where -90 <= it <= 90
type WholeLongitude = Int where -180 <= it <= 180
type Tenths = Int where 0 <= it <= 10
type WholePlaces = List<(WholeLatitude, WholeLongitude)> where 1 <= it.size <= 6

test "generated receivers agree with the model too" (
  from: (WholeLatitude, WholeLongitude),
  to: WholePlaces,
  frequency: Megahertz,
  layer_height: LayerHeight,
  lumpiness: Tenths,
  seed: u64,
  max_hops: Hops,
  minimum: Degrees,
  width: SideUpTo8,
  height: SideUpTo8,
  range_km: Range,
) with scenarios {
  model = Model {
    latitude: F64(from.0),
    longitude: F64(from.1),
    frequency_mhz: F64(frequency),
    critical_mhz: 7.5051,
    height_km: F64(layer_height),
    lumpiness: F64(lumpiness) / 10.0,
    seed,
    max_hops,
    min_takeoff: each(0.0, F64(minimum)),
    width,
    height,
    range_km,
  }

  with_tool(() => expect_receivers_agree(model, to.map(place => (F64(place.0), F64(place.1)))))
}
