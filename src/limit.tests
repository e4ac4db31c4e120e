import ./equator { eastward, model_lands }
import ./helpers { signal_at }

test "a path lands right up to its limit, and at no frequency if it's too long" (
  seed: u64,
  hops: Hops,
) {
  sky = Layer(7.0, 300.0, 0.7, seed)
  for distance in 0..=20_000 by 500 {
    distance_km = F64(distance)
    if path_limit(sky, eastward(), distance_km, hops) is some(limit) {
      expect model_lands(Signal { frequency_mhz: limit.mhz - 1e-9, layer: sky }, distance_km, hops)
      expect not model_lands(
        Signal { frequency_mhz: limit.mhz + 1e-9, layer: sky },
        distance_km,
        hops,
      )
    } else {
      expect not model_lands(Signal { frequency_mhz: 0.001, layer: sky }, distance_km, hops)
    }
  }
}

test "when the hops tie, the first one sets the limit" (hops: Hops) {
  expect path_limit(signal_at(14.0).layer, eastward(), 3000.0, hops)?.weakest_hop == 1
  expect path_limit(Layer(7.0, 300.0, 1.0, 1), eastward(), 0.0, hops)?.weakest_hop == 1
}
