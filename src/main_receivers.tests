// What the command prints and draws for --to.
import big
import server/scenarios { run_command }
import ./earth { Latitude, Longitude }
import ./hop { MinTakeoff }
import ./layer { Lumpiness }
import ./signal { Hops }
import ./tool { saved_pixels, with_markers, with_tool }

test "each receiver's block follows the legend, in the order given" with scenarios {
  with_tool(() => {
    receivers = "--to om89 --to -60,13.4 --to om89"
    run = run_command("--lat 52.5 --lon 13.4 -f 18.1 --size 20 {receivers} -o map.ppm")
    expect run.stdout.split_text("\n\n").list()[2..].map(block => "{block.cut('\n').0}") == [
      "To om89: 7426 km on bearing 055, at pixel 16,5",
      "To -60,13.4: 12509 km on bearing 180, off the map",
      "To om89: 7426 km on bearing 055, at pixel 16,5",
    ]
  })
}

test "a block says whether the receiver hears the signal, even off the map" with scenarios {
  (place, verdict) = each(
    ("0,27", "Heard by 1 hop"),
    ("-60,0", "Heard by 2 hops"),
    ("0,-9", "Not heard: skip zone"),
    ("40,-0.2", "Not heard: unreachable"),
  )
  with_tool(() => {
    run = run_command("--lat 0 --lon 0 -f 22 --lumpiness 0 --size 1 --range 5000 --to {place} -o m")
    expect run.stdout.contains("\n  {verdict}\n")
  })
}

test "markers go over the grid, and nothing else in the image changes" with scenarios {
  // The pixels are 500 km apart. The last receiver is one pixel off the map, so it has no marker.
  options = "--lat 0 --lon 0 -f 14 --range 250 --grid"
  with_tool(() => {
    plain = saved_pixels(options, 21, 1)
    expected = with_markers(plain, column => column is 3 | 4 | 9 | 12 | 17 | 18)
    expect saved_pixels("{options} --to 0,-9 --to 0,13.5 --to 0,49.5", 21, 1) == expected
  })
}

test "the legend lists the marker after unreachable, even if none is on the map" with scenarios {
  with_tool(() => {
    run = run_command("--lat 0 --lon 0 -f 14 --size 1 --range 1 --grid --to IO91 -o map.ppm")
    expect run.stdout.contains("dark gray\nreceiver           #ff6400 orange\ngrid ")
  })
}

// The highest usable frequency in a run's only block, and whether that receiver hears the run.
fn read_block(arguments: Str) -> (Text, Bool) {
  run = run_command("{arguments} --size 1 -o map.ppm")
  expect run.exit_code == 0 and run.stderr == ""
  highest = run.stdout.cut_text("Highest usable frequency: ").1 else panic("there's no block")
  ("{highest.cut('\n').0.trim_suffix(" MHz")}", run.stdout.contains("\n  Heard by "))
}

fn expect_highest_is_exact(arguments: Str) {
  (highest, _) = read_block("{arguments} -f 14")
  if highest != "none" and highest != "0.00" {
    expect read_block("{arguments} -f {highest}") == (highest, true)
  }

  hundredths = big.Nat.parse_decimal(if highest == "none" { "0" } else { highest.replace(".", "") })
    else panic("it's a number")
  next = hundredths.add(big.Nat.from_u64(1))
  expect read_block("{arguments} -f {next}e-2") == (highest, false)
}

test "a receiver hears its highest usable frequency, and not 0.01 MHz more" (
  from: (Latitude, Longitude),
  to: (Latitude, Longitude),
  lumpiness: Lumpiness,
  seed: u64,
  max_hops: Hops,
  minimum: MinTakeoff,
) with scenarios {
  places = "--lat {from.0} --lon {from.1} --to {to.0},{to.1}"
  paths = "--max-hops {max_hops} --min-takeoff {each(0.0, minimum)}"
  with_tool(() => expect_highest_is_exact("{places} --lumpiness {lumpiness} --seed {seed} {paths}"))
}

test "the highest usable frequency is exact if the best count is too low, or all are"
    with scenarios {
  (minimum, highest) = each((5, "23.72"), (10, "18.27"), (15, "none"))
  arguments = "--lat 52.5 --lon 13.4 --to OM89 --min-takeoff {minimum}"
  with_tool(() => {
    expect read_block("{arguments} -f 18.1") == (highest, highest != "none")
    expect_highest_is_exact(arguments)
  })
}

test "the highest usable frequency is exact right on a step, and under extreme layers"
    with scenarios {
  set_time_limit(120s)
  layer_options = each(
    "--critical 4.35 --lumpiness 0",
    "--critical 0.29 --lumpiness 0",
    "--critical 0.001",
    "--critical 1e17",
    "--critical 1e300",
    "--layer-height 1e-300",
    "--layer-height 1.7e308",
  )
  place = each("10,20", "JK55")
  antenna = each("", "--min-takeoff 1e-300", "--min-takeoff 90")
  with_tool(() => {
    expect_highest_is_exact("--lat 10 --lon 20 --to {place} {layer_options} {antenna}")
  })
}
