// These compare the command with the plain model: first its table and map, and then its receivers.
import server/scenarios { CommandResult, run_command }
import ./earth { Latitude, Longitude }
import ./helpers { LayerHeight, Megahertz, SideUpTo8 }
import ./layer { Lumpiness }
import ./model { Model }
import ./signal { Hops }
import ./tool { read_pixels, with_markers, with_tool }
import ./view { Range }

// What a user reads from one run: the eight skip distances, and the legend's words for each pixel.
data Reading { skips_km: List<Int?>, meanings: List<Text> }

fn read_run(model: Model) -> Reading {
  run = run_command("{model.arguments()} -o map.ppm")
  expect run.exit_code == 0 and run.stderr == ""
  lines = run.stdout.lines()
  legend = Map.of(lines[11..], line => ("{line[20..26]}", "{line[..18].trim()}"))
  Reading {
    skips_km: lines[1..9].map(line => line[9..].trim().cut(' ').0.to_int()),
    meanings: read_pixels("map.ppm", model.width, model.height)
      .map(color => legend.get(color) else "unlisted"),
  }
}

// Checks the table and every pixel, except for where the skip zone ends between printed bearings.
fn expect_agreement(model: Model, reading: Reading) {
  expect reading.skips_km == List.filled_by(8, point => model.skip_km(45.0 * F64(point)))
  for i, meaning in reading.meanings {
    (bearing, distance_km) = model.locate(i % model.width, i / model.width)
    point = (bearing / 45.0).round().to_int_clamped(0, 8)
    if distance_km > 20_015.087 {
      expect meaning == "past the antipode"
    } else if model.fewest_hops(bearing, distance_km) is some(hops) {
      expect meaning == if hops == 1 { "1 hop" } else { "{hops} hops" }
    } else if bearing.is_near(45.0 * F64(point), 1e-9) {
      is_short = reading.skips_km[point % 8] is some(km) and distance_km < F64(km)
      expect meaning == if is_short { "skip zone" } else { "unreachable" }
    } else {
      expect meaning == "skip zone" or meaning == "unreachable"
    }
  }
}

test "under a lumpy layer, the table and every pixel agree with a model" with scenarios {
  (model, most_hops) = each(
    (Model { frequency_mhz: 18.1, width: 30, height: 30 }, "4 hops"),
    (Model { frequency_mhz: 18.1, min_takeoff: 5.0, width: 31, height: 31 }, "4 hops"),
    (Model { frequency_mhz: 14.0, max_hops: 1, width: 21, height: 31, range_km: 5000 }, "1 hop"),
    (Model { latitude: -90.0, frequency_mhz: 10.0, max_hops: 5, width: 41, height: 16 }, "5 hops"),
    (
      Model {
        latitude: -33.9,
        longitude: -170.0,
        frequency_mhz: 12.0,
        critical_mhz: 5.5,
        height_km: 75.0,
        lumpiness: 0.9,
        seed: 7,
        max_hops: 12,
        width: 25,
        height: 25,
        range_km: 20_016,
      },
      "12 hops",
    ),
  )
  with_tool(() => {
    reading = read_run(model)
    expect reading.meanings.has(most_hops)
    expect_agreement(model, reading)
  })
}

fn is_skipped(model: Model, bearing: F64, distance_km: F64) -> Bool {
  model.skip_km(bearing) is some(km) and distance_km < F64(km)
}

// Near the highest usable frequency, some bearings have holes, and on others nothing lands.
test "between the printed bearings, the skip zone's edge is within a pixel" with scenarios {
  model = Model {
    frequency_mhz: 23.0,
    lumpiness: 0.8,
    min_takeoff: each(0.0, 8.0),
    width: 24,
    height: 24,
    range_km: 3600,
  }

  with_tool(() => {
    reading = read_run(model)
    expect_agreement(model, reading)
    expect Set.of(reading.meanings).has("skip zone") and reading.skips_km.has(none)
    for i, meaning in reading.meanings {
      if meaning != "skip zone" and meaning != "unreachable" { continue }
      (bearing, distance_km) = model.locate(i % model.width, i / model.width)
      pixel_degrees = (model.pixel_km() / distance_km).to_degrees()
      expect [0.0, -0.25, 0.25, -0.5, 0.5, -0.75, 0.75, -1.0, 1.0].any(sideways => {
        is_skipped(model, bearing + sideways * pixel_degrees, distance_km)
          == (meaning == "skip zone")
      })
    }
  })
}

test "the transmitter's own pixel goes by the northward skip distance" with scenarios {
  model = Model {
    latitude: 0.0,
    longitude: 23.0,
    frequency_mhz: 21.0,
    critical_mhz: 7.5,
    height_km: 239.0,
    lumpiness: 0.7066839971735996,
    seed: 5,
    width: 1,
    height: 1,
  }

  with_tool(() => {
    reading = read_run(model)
    expect reading.skips_km[0] == 2816 and reading.skips_km[2] is none
    expect reading.meanings == ["skip zone"]
  })
}

test "a landing that's under a kilometer wide is in the table, as it's on the map" with scenarios {
  // Eastward, the signal only lands from 3,757.1 km to the horizon, short of 3,758 km.
  model = Model { frequency_mhz: 25.8, seed: 96, width: 7, height: 3, range_km: 5636 }
  with_tool(() => {
    reading = read_run(model)
    expect reading.meanings[7 + 4] == "1 hop"  // This pixel is 3,757.3 km to the east.
    expect reading.skips_km[2] == 3758
    expect_agreement(model, reading)
  })
}

type Degrees = Int where 1 <= it <= 90

test "generated options agree with the model too" (
  latitude: Latitude,
  longitude: Longitude,
  frequency: Megahertz,
  layer_height: LayerHeight,
  lumpiness: Lumpiness,
  seed: u64,
  max_hops: Hops,
  minimum: Degrees,
  width: SideUpTo8,
  height: SideUpTo8,
  range_km: Range,
) with scenarios {
  model = Model {
    latitude,
    longitude,
    frequency_mhz: F64(frequency),
    critical_mhz: 7.5,  // The model rounds differently, so it can't judge an exact tie.
    height_km: F64(layer_height),
    lumpiness,
    seed,
    max_hops,
    min_takeoff: each(0.0, F64(minimum)),
    width,
    height,
    range_km,
  }

  with_tool(() => expect_agreement(model, read_run(model)))
}

// Compares a run that has these receivers with one that has none, and the rest with the model.
fn expect_receivers_agree(model: Model, receivers: [(F64, F64)]) {
  plain = run_command("{model.arguments()} -o plain.ppm").stdout
  var expected_text = plain.replace("dark gray\n", "dark gray\nreceiver           #ff6400 orange\n")
  var arguments = model.arguments()
  for (latitude, longitude) in receivers {
    arguments.add(" --to {latitude},{longitude}")
    expected_text.add("\n{model.block(latitude, longitude)}")
  }

  expected_pixels = with_markers(read_pixels("plain.ppm", model.width, model.height), i => {
    model.is_marked(receivers, i % model.width, i / model.width)
  })

  expect run_command("{arguments} -o map.ppm") == CommandResult { stdout: expected_text }
  expect read_pixels("map.ppm", model.width, model.height) == expected_pixels
}

test "receivers all over the globe agree with the model" with scenarios {
  latitude = each(52.0, 0.0, -90.0)
  min_takeoff = each(0.0, 7.5, 90.0)
  model = Model {
    latitude,
    longitude: 10.0,
    frequency_mhz: 14.0,
    min_takeoff,
    width: 60,
    height: 41,
  }

  var receivers: List<(F64, F64)> = [(latitude, 10.0), (-latitude, -170.0), (latitude + 3.0, 15.0)]
  for north in [-90.0, -71.0, -33.0, 0.0, 45.0, 89.0] {
    for east in [-180.0, -80.0, 10.0, 33.0, 100.0] { receivers.push((north, east)) }
  }

  with_tool(() => expect_receivers_agree(model, receivers))
}

// The model rounds differently, so it can't judge a near tie. Whole numbers keep clear of those.
type WholeLatitude = Int where -90 <= it <= 90
type WholeLongitude = Int where -180 <= it <= 180
type Tenths = Int where 0 <= it <= 10
type WholePlaces = List<(WholeLatitude, WholeLongitude)> where 1 <= it.size <= 6

test "generated receivers agree with the model too" (
  from: (WholeLatitude, WholeLongitude),
  to: WholePlaces,
  frequency: Megahertz,
  layer_height: LayerHeight,
  lumpiness: Tenths,
  seed: u64,
  max_hops: Hops,
  minimum: Degrees,
  width: SideUpTo8,
  height: SideUpTo8,
  range_km: Range,
) with scenarios {
  model = Model {
    latitude: F64(from.0),
    longitude: F64(from.1),
    frequency_mhz: F64(frequency),
    critical_mhz: 7.5051,
    height_km: F64(layer_height),
    lumpiness: F64(lumpiness) / 10.0,
    seed,
    max_hops,
    min_takeoff: each(0.0, F64(minimum)),
    width,
    height,
    range_km,
  }

  with_tool(() => expect_receivers_agree(model, to.map(place => (F64(place.0), F64(place.1)))))
}
