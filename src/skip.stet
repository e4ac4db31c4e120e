// The search for the skip distance, which is where a signal first comes down along one route.
import ./earth { Route }
import ./hop { Ray }
import ./signal { Hops, Signal }

// Returns where the signal first comes down, rounded up to a kilometer, or none if it never does.
// Only single hops are tried, since a longer path's first hop has already landed. Under a lumpy
// layer, landings come and go with distance, so a bisection could miss the first.
pub fn first_landing_km(signal: Signal, route: Route) -> Int? {
  claim if result is some(km) { km >= 0 }
  claim if result is some(km) and not signal.lands(route, F64(km), 1) {
    flattest_hop_km(signal, route, km) is some(length_km)
      and F64(km) - 1.0 <= length_km <= F64(km)
      and signal.lands(route, length_km, 1)
  }

  claim every km in 0..=hop_limit_km(signal) {
    if signal.lands(route, F64(km), 1) or lands_by_flattest_ray(signal, route, km) {
      result is some(first) and first <= km
    }
  }

  for km in 0..=hop_limit_km(signal) {
    if signal.lands(route, F64(km), 1) or lands_by_flattest_ray(signal, route, km) { return km }
  }

  none
}

// This is why `first_landing_km` can leave out the paths that have several hops.
pub proof fn a_path_first_lands_after_one_hop(
  signal: Signal,
  route: Route,
  distance_km: F64,
  hops: Hops,
) {
  claim if signal.lands(route, distance_km, hops) {
    signal.lands(route, distance_km / F64(hops), 1)
  }
}

// No single hop is longer than this.
pub fn hop_limit_km(signal: Signal) -> Int {
  hop.longest_km(signal.layer.ceiling_km()).ceil().to_int(0, earth.antipode_whole_km)
    else panic("a hop covers less than half of the earth")
}

// The flattest ray carries the highest frequency, so it can land where no whole kilometer does.
fn lands_by_flattest_ray(signal: Signal, route: Route, km: Int) -> Bool {
  // This only saves time. A higher layer or a shorter hop makes a ray steeper, so if this hop is
  // steep enough under the layer's floor, nothing is cut off in this kilometer, whatever the lumps.
  // That spares most kilometers the two samples of the layer that `flattest_hop_km` starts with.
  if is_steep_enough(signal, signal.layer.floor_km(), F64(km)) { return false }

  flattest_hop_km(signal, route, km) is some(length_km) and signal.lands(route, length_km, 1)
}

// If the antenna's flattest ray would come down in the kilometer that ends at `km`, returns where.
fn flattest_hop_km(signal: Signal, route: Route, km: Int) -> F64? {
  claim if result is some(length_km) { F64(km) - 1.0 <= length_km <= F64(km) }

  is_far_end_clear = launches(signal, route, F64(km))
  if is_far_end_clear == launches(signal, route, F64(km) - 1.0) { return none }

  // These count back from `km`. Under a steeply rising layer, it's the longer hop that's clear.
  var clear_km = if is_far_end_clear { 0.0 } else { 1.0 }
  var blocked_km = 1.0 - clear_km

  // This narrows it to a micron.
  for _ in 0..30 {
    invariant 0.0 <= clear_km <= 1.0 and 0.0 <= blocked_km <= 1.0

    middle_km = (clear_km + blocked_km) / 2.0
    if launches(signal, route, F64(km) - middle_km) {
      clear_km = middle_km
    } else {
      blocked_km = middle_km
    }
  }

  proof a_step_back_stays_in_the_kilometer(F64(km), clear_km)
  F64(km) - clear_km
}

proof fn a_step_back_stays_in_the_kilometer(km: F64, back_km: F64) {
  require km.is_finite(), 0.0 <= back_km <= 1.0

  claim km - 1.0 <= km - back_km <= km
}

// Whether the antenna can launch a first hop of this length.
fn launches(signal: Signal, route: Route, length_km: F64) -> Bool {
  is_steep_enough(signal, signal.layer.above(route.place_at(0.5 * length_km)).height_km, length_km)
}

// Whether a first hop would clear both the horizon and the minimum, under a layer of this height.
// It's inline so that the search works out the longest hop under the layer's floor only once.
inline fn is_steep_enough(signal: Signal, height_km: F64, length_km: F64) -> Bool {
  ray = Ray { height_km, length_km }
  not ray.is_too_long() and not ray.is_too_low(signal.min_takeoff)
}
