import ./equator { eastward, model_lands }
import ./helpers { LayerHeight, signal_at }
import ./hop { MinTakeoff }
import ./layer { Layer }

test "at or below the critical frequency, there's no skip zone" {
  expect first_landing_km(signal_at(each(0.1, 7.0)), eastward()) == 0
}

test "above the limit for a ray along the horizon, nothing lands" {
  expect first_landing_km(signal_at(23.6), eastward()) is not none
  expect first_landing_km(signal_at(23.61), eastward()) is none
}

test "a smooth layer's skip distance is the textbook's, rounded up" {
  frequency_mhz = F64(each(8..=23))
  angle = (7.0 / frequency_mhz).acos()
  exact_km = 2.0 * 6371.0 * ((6671.0 / 6371.0 * angle.sin()).asin() - angle)
  expect first_landing_km(signal_at(frequency_mhz), eastward()) == exact_km.ceil().to_int()
}

test "a landing that the minimum cuts to under a kilometer is found, and none past it" {
  // By the textbook, this lands from 2,582.4 km, by a ray that leaves at 6.9411 degrees.
  expect first_landing_km(signal_at(22.0, min_takeoff: each(6.0, 6.94)), eastward()) == 2583
  expect not signal_at(22.0, min_takeoff: 6.94).lands(eastward(), each(2582.0, 2583.0), 1)
  expect first_landing_km(signal_at(22.0, min_takeoff: each(6.942, 90.0)), eastward()) is none
}

test "an antenna that only sends straight up is only heard below the critical frequency" {
  expect first_landing_km(signal_at(7.0, min_takeoff: 90.0), eastward()) == 0
  expect first_landing_km(signal_at(7.0001, min_takeoff: 90.0), eastward()) is none
}

test "the skip distance is the model's first landing, by any number of hops" {
  signal = signal_at(each(6.0, 14.0, 22.0, 26.0), 1.0, u64(each(0..6)))
  var first: Int? = none
  for km in 0..=8000 {
    if [1, 2, 3].any(hops => model_lands(signal, F64(km), hops)) {
      first = km
      break
    }
  }

  expect first_landing_km(signal, eastward()) == first
}

test "no hop lands beyond the limit of the search" (seed: u64, height_km: layer.Positive) {
  signal = Signal { frequency_mhz: 0.001, layer: Layer(7.0, height_km, 1.0, seed) }
  for km in hop_limit_km(signal) + 1..=20_015 by 100 {
    expect not signal.lands(eastward(), F64(km), 1)
  }
}

type Reach = Int where 0 <= it <= 8000

// Just below the frequency at which a landing vanishes, it's as narrow as it gets.
test "once the frequency is too high for a skip distance within reach, nothing lands within it" (
  seed: u64,
  height: LayerHeight,
  lumpiness: layer.Lumpiness,
  reach_km: Reach,
  minimum: MinTakeoff,
) {
  sky = Layer(7.0, F64(height), lumpiness, seed)
  min_takeoff = each(0.0, minimum)
  var low_mhz = 0.0, high_mhz = 128.0
  for _ in 0..27 {
    frequency_mhz = (low_mhz + high_mhz) / 2.0
    skip_km = first_landing_km(Signal { frequency_mhz, layer: sky, min_takeoff }, eastward())
    if skip_km is some(km) and km <= reach_km {
      low_mhz = frequency_mhz
    } else {
      high_mhz = frequency_mhz
    }
  }

  // README.md allows this margin, for the very top of a patch.
  signal = Signal { frequency_mhz: 1.00001 * high_mhz, layer: sky, min_takeoff }
  for tenths in 0..=10 * reach_km { expect not model_lands(signal, F64(tenths) / 10.0, 1) }
}

test "the flattest hop is found, whether it's longer or shorter ones that are cut off" {
  min_takeoff = each(0.0, 0.2)
  var shortest_hops = 0, longest_hops = 0
  for seed in 100..200 {
    // So low a frequency lands wherever it can be launched. Only a very high layer rises
    // steeply enough to cut off shorter hops, as this one does with seed 166, below 0.4 degrees.
    height_km = if seed % 2 == 0 { 5000.0 } else { 300.0 }
    signal = Signal {
      frequency_mhz: 0.001,
      layer: Layer(7.0, height_km, 1.0, u64(seed)),
      min_takeoff,
    }

    for km in 1..=hop_limit_km(signal) {
      is_longest = model_lands(signal, F64(km - 1), 1)
      is_crossed = is_longest != model_lands(signal, F64(km), 1)
      expect lands_by_flattest_ray(signal, eastward(), km) == is_crossed
      if not is_crossed { continue }

      length_km = flattest_hop_km(signal, eastward(), km) else panic("it lands")
      expect model_lands(signal, length_km - 1e-6, 1) == is_longest
      expect model_lands(signal, length_km + 1e-6, 1) != is_longest
      if is_longest { longest_hops += 1 } else { shortest_hops += 1 }
    }
  }

  expect shortest_hops > 0 and longest_hops >= 100
}
