import ./earth { Site }
import ./helpers { LayerHeight, Megahertz, signal_at }

fn eastward() -> Route { Site(0.0, 0.0).route(90.0) }

test "under a smooth layer, each 3,836 km takes another hop" {
  signal = signal_at(14.0)
  expect signal.fewest_hops(eastward(), 500.0, 12) is none
  expect signal.fewest_hops(eastward(), 3800.0, 12) == 1
  expect signal.fewest_hops(eastward(), 3900.0, 12) == 2
  expect signal.fewest_hops(eastward(), 7700.0, 12) == 3
  expect signal.fewest_hops(eastward(), 20_000.0, 12) == 6
}

test "a place that needs one hop too many isn't reached" {
  expect signal_at(14.0).fewest_hops(eastward(), 7700.0, 3) == 3
  expect signal_at(14.0).fewest_hops(eastward(), 7700.0, 2) is none
}

test "near the highest frequency, there's a gap between one hop and two" {
  expect signal_at(22.0).fewest_hops(eastward(), 3500.0, 12) == 1
  expect signal_at(22.0).fewest_hops(eastward(), 4500.0, 12) is none
  expect signal_at(22.0).fewest_hops(eastward(), 6000.0, 12) == 2
}

test "a place that's too far for the antenna's lowest ray takes more hops, or isn't reached" {
  // A ray at 5 degrees covers 2,877 km.
  signal = signal_at(14.0, min_takeoff: 5.0)
  expect signal.fewest_hops(eastward(), 2870.0, 12) == 1
  expect signal.fewest_hops(eastward(), 2880.0, 12) == 2
  expect signal.fewest_hops(eastward(), 2880.0, 1) is none
  expect signal_at(22.0, min_takeoff: 5.0).fewest_hops(eastward(), 2880.0, 12) is none
}

test "a later hop can be flatter than the minimum" {
  // The layer is higher over the first of these two hops.
  sky = Layer(7.0, 300.0, 0.7, 6)
  angles = [0, 1].map(index => {
    height_km = patch_for(sky, eastward(), 2500.0, index).height_km
    Ray { height_km, length_km: 2500.0 }.takeoff_degrees()
  })

  expect angles[1] < angles[0] - 0.1
  signal = Signal { frequency_mhz: 1.0, layer: sky, min_takeoff: angles[0] }
  expect signal.lands(eastward(), 5000.0, 2)
  expect not Signal { ..signal, min_takeoff: angles[0] + 1e-9 }.lands(eastward(), 5000.0, 2)
}

// Works out a path along the equator from straight lines in its plane, with no angle of incidence.
fn model_lands(signal: Signal, distance_km: F64, hops: Int) -> Bool {
  arc = distance_km / 6371.0 / F64(hops)
  for index in 0..hops {
    start = Site(0.0, (arc * F64(index)).to_degrees()).place
    middle = Site(0.0, (arc * (F64(index) + 0.5)).to_degrees()).place
    patch = signal.layer.above(middle)
    ray = middle.scale(6371.0 + patch.height_km) - start.scale(6371.0)
    if ray.dot(start) < 0.0 { return false }
    lowest = if index == 0 { signal.min_takeoff.to_radians() } else { 0.0 }
    if ray.dot(start).atan2(ray.cross(start).length()) < lowest { return false }
    if signal.frequency_mhz * ray.dot(middle) / ray.length() > patch.critical_mhz { return false }
  }

  true
}

test "under a lumpy layer, the count matches a model" (
  seed: u64,
  frequency: Megahertz,
  max_hops: Hops,
  minimum: MinTakeoff,
) {
  signal = signal_at(F64(frequency), 0.7, seed, each(0.0, minimum / 10.0, minimum))
  counts = List.filled_by(max_hops, i => i + 1)
  for distance in 0..=20_000 by 250 {
    expected = counts.first_where(hops => model_lands(signal, F64(distance), hops))
    expect signal.fewest_hops(eastward(), F64(distance), max_hops) == expected
  }
}

test "raising the minimum never reaches a new place, or one by fewer hops" (
  seed: u64,
  frequency: Megahertz,
  max_hops: Hops,
) {
  signal = signal_at(F64(frequency), 1.0, seed)
  for distance in 0..=20_000 by 1000 {
    counts = [0.0, 0.1, 1.0, 3.0, 5.0, 10.0, 20.0, 45.0, 90.0].map(min_takeoff => {
      Int(Signal { ..signal, min_takeoff }.fewest_hops(eastward(), F64(distance), max_hops) else 13)
    })

    expect counts.is_sorted()
  }
}

test "a path works the same from either end" (seed: u64, frequency: Megahertz) {
  signal = signal_at(F64(frequency), 0.7, seed)
  for degrees in 5..180 by 10 {
    distance_km = F64(degrees).to_radians() * 6371.0
    back = Site(0.0, F64(degrees)).route(270.0)
    expect signal.fewest_hops(eastward(), distance_km, 12)
      == signal.fewest_hops(back, distance_km, 12)
  }
}

test "a path lands right up to its limit, and at no frequency if it's too long" (
  seed: u64,
  hops: Hops,
) {
  sky = Layer(7.0, 300.0, 0.7, seed)
  for distance in 0..=20_000 by 500 {
    distance_km = F64(distance)
    if path_limit(sky, eastward(), distance_km, hops) is some(limit) {
      expect model_lands(Signal { frequency_mhz: limit.mhz - 1e-9, layer: sky }, distance_km, hops)
      expect not model_lands(
        Signal { frequency_mhz: limit.mhz + 1e-9, layer: sky },
        distance_km,
        hops,
      )
    } else {
      expect not model_lands(Signal { frequency_mhz: 0.001, layer: sky }, distance_km, hops)
    }
  }
}

test "when the hops tie, the first one sets the limit" (hops: Hops) {
  expect path_limit(signal_at(14.0).layer, eastward(), 3000.0, hops)?.weakest_hop == 1
  expect path_limit(Layer(7.0, 300.0, 1.0, 1), eastward(), 0.0, hops)?.weakest_hop == 1
}

test "at or below the critical frequency, there's no skip zone" {
  expect signal_at(each(0.1, 7.0)).skip_km(eastward()) == 0
}

test "above the limit for a ray along the horizon, nothing lands" {
  expect signal_at(23.6).skip_km(eastward()) is not none
  expect signal_at(23.61).skip_km(eastward()) is none
}

test "a smooth layer's skip distance is the textbook's, rounded up" {
  frequency_mhz = F64(each(8..=23))
  angle = (7.0 / frequency_mhz).acos()
  exact_km = 2.0 * 6371.0 * ((6671.0 / 6371.0 * angle.sin()).asin() - angle)
  expect signal_at(frequency_mhz).skip_km(eastward()) == exact_km.ceil().to_int()
}

test "a landing that the minimum cuts to under a kilometer is found, and none past it" {
  // By the textbook, this lands from 2,582.4 km, by a ray that leaves at 6.9411 degrees.
  expect signal_at(22.0, min_takeoff: each(6.0, 6.94)).skip_km(eastward()) == 2583
  expect not signal_at(22.0, min_takeoff: 6.94).lands(eastward(), each(2582.0, 2583.0), 1)
  expect signal_at(22.0, min_takeoff: each(6.942, 90.0)).skip_km(eastward()) is none
}

test "an antenna that only sends straight up is only heard below the critical frequency" {
  expect signal_at(7.0, min_takeoff: 90.0).skip_km(eastward()) == 0
  expect signal_at(7.0001, min_takeoff: 90.0).skip_km(eastward()) is none
}

test "the skip distance is the model's first landing, by any number of hops" {
  signal = signal_at(each(6.0, 14.0, 22.0, 26.0), 1.0, u64(each(0..6)))
  var first: Int? = none
  for km in 0..=8000 {
    if [1, 2, 3].any(hops => model_lands(signal, F64(km), hops)) {
      first = km
      break
    }
  }

  expect signal.skip_km(eastward()) == first
}

test "no hop lands beyond the limit of the search" (seed: u64, height_km: layer.Positive) {
  signal = Signal { frequency_mhz: 0.001, layer: Layer(7.0, height_km, 1.0, seed) }
  for km in signal.hop_limit_km() + 1..=20_015 by 100 {
    expect not signal.lands(eastward(), F64(km), 1)
  }
}

type Reach = Int where 0 <= it <= 8000

// Just below the frequency at which a landing vanishes, it's as narrow as it gets.
test "once the frequency is too high for a skip distance within reach, nothing lands within it" (
  seed: u64,
  height: LayerHeight,
  lumpiness: layer.Lumpiness,
  reach_km: Reach,
  minimum: MinTakeoff,
) {
  sky = Layer(7.0, F64(height), lumpiness, seed)
  min_takeoff = each(0.0, minimum)
  var low_mhz = 0.0, high_mhz = 128.0
  for _ in 0..27 {
    frequency_mhz = (low_mhz + high_mhz) / 2.0
    skip_km = Signal { frequency_mhz, layer: sky, min_takeoff }.skip_km(eastward())
    if skip_km is some(km) and km <= reach_km {
      low_mhz = frequency_mhz
    } else {
      high_mhz = frequency_mhz
    }
  }

  // README.md allows this margin, for the very top of a patch.
  signal = Signal { frequency_mhz: 1.00001 * high_mhz, layer: sky, min_takeoff }
  for tenths in 0..=10 * reach_km { expect not model_lands(signal, F64(tenths) / 10.0, 1) }
}

test "the flattest hop is found, whether it's longer or shorter ones that are cut off" {
  min_takeoff = each(0.0, 0.2)
  var shortest_hops = 0, longest_hops = 0
  for seed in 100..200 {
    // So low a frequency lands wherever it can be launched. Only a very high layer rises
    // steeply enough to cut off shorter hops, as this one does with seed 166, below 0.4 degrees.
    height_km = if seed % 2 == 0 { 5000.0 } else { 300.0 }
    signal = Signal {
      frequency_mhz: 0.001,
      layer: Layer(7.0, height_km, 1.0, u64(seed)),
      min_takeoff,
    }

    for km in 1..=signal.hop_limit_km() {
      is_longest = model_lands(signal, F64(km - 1), 1)
      is_crossed = is_longest != model_lands(signal, F64(km), 1)
      expect signal.lands_by_flattest_ray(eastward(), km) == is_crossed
      if not is_crossed { continue }

      length_km = signal.flattest_hop_km(eastward(), km) else panic("it lands")
      expect model_lands(signal, length_km - 1e-6, 1) == is_longest
      expect model_lands(signal, length_km + 1e-6, 1) != is_longest
      if is_longest { longest_hops += 1 } else { shortest_hops += 1 }
    }
  }

  expect shortest_hops > 0 and longest_hops >= 100
}
