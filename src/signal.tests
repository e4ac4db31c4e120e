import ./earth { Site }
import ./equator { eastward, model_lands }
import ./helpers { Megahertz, signal_at }

test "under a smooth layer, each 3,836 km takes another hop" {
  signal = signal_at(14.0)
  expect signal.fewest_hops(eastward(), 500.0, 12) is none
  expect signal.fewest_hops(eastward(), 3800.0, 12) == 1
  expect signal.fewest_hops(eastward(), 3900.0, 12) == 2
  expect signal.fewest_hops(eastward(), 7700.0, 12) == 3
  expect signal.fewest_hops(eastward(), 20_000.0, 12) == 6
}

test "a place that needs one hop too many isn't reached" {
  expect signal_at(14.0).fewest_hops(eastward(), 7700.0, 3) == 3
  expect signal_at(14.0).fewest_hops(eastward(), 7700.0, 2) is none
}

test "near the highest frequency, there's a gap between one hop and two" {
  expect signal_at(22.0).fewest_hops(eastward(), 3500.0, 12) == 1
  expect signal_at(22.0).fewest_hops(eastward(), 4500.0, 12) is none
  expect signal_at(22.0).fewest_hops(eastward(), 6000.0, 12) == 2
}

test "a place that's too far for the antenna's lowest ray takes more hops, or isn't reached" {
  // A ray at 5 degrees covers 2,877 km.
  signal = signal_at(14.0, min_takeoff: 5.0)
  expect signal.fewest_hops(eastward(), 2870.0, 12) == 1
  expect signal.fewest_hops(eastward(), 2880.0, 12) == 2
  expect signal.fewest_hops(eastward(), 2880.0, 1) is none
  expect signal_at(22.0, min_takeoff: 5.0).fewest_hops(eastward(), 2880.0, 12) is none
}

test "a later hop can be flatter than the minimum" {
  // The layer is higher over the first of these two hops.
  sky = Layer(7.0, 300.0, 0.7, 6)
  angles = [0, 1].map(index => {
    height_km = patch_for(sky, eastward(), 2500.0, index).height_km
    Ray { height_km, length_km: 2500.0 }.takeoff_degrees()
  })

  expect angles[1] < angles[0] - 0.1
  signal = Signal { frequency_mhz: 1.0, layer: sky, min_takeoff: angles[0] }
  expect signal.lands(eastward(), 5000.0, 2)
  expect not Signal { ..signal, min_takeoff: angles[0] + 1e-9 }.lands(eastward(), 5000.0, 2)
}

test "under a lumpy layer, the count matches a model" (
  seed: u64,
  frequency: Megahertz,
  max_hops: Hops,
  minimum: MinTakeoff,
) {
  signal = signal_at(F64(frequency), 0.7, seed, each(0.0, minimum / 10.0, minimum))
  counts = List.filled_by(max_hops, i => i + 1)
  for distance in 0..=20_000 by 250 {
    expected = counts.first_where(hops => model_lands(signal, F64(distance), hops))
    expect signal.fewest_hops(eastward(), F64(distance), max_hops) == expected
  }
}

test "raising the minimum never reaches a new place, or one by fewer hops" (
  seed: u64,
  frequency: Megahertz,
  max_hops: Hops,
) {
  signal = signal_at(F64(frequency), 1.0, seed)
  for distance in 0..=20_000 by 1000 {
    counts = [0.0, 0.1, 1.0, 3.0, 5.0, 10.0, 20.0, 45.0, 90.0].map(min_takeoff => {
      Int(Signal { ..signal, min_takeoff }.fewest_hops(eastward(), F64(distance), max_hops) else 13)
    })

    expect counts.is_sorted()
  }
}

test "a path works the same from either end" (seed: u64, frequency: Megahertz) {
  signal = signal_at(F64(frequency), 0.7, seed)
  for degrees in 5..180 by 10 {
    distance_km = F64(degrees).to_radians() * 6371.0
    back = Site(0.0, F64(degrees)).route(270.0)
    expect signal.fewest_hops(eastward(), distance_km, 12)
      == signal.fewest_hops(back, distance_km, 12)
  }
}
