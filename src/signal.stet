// How many hops a signal takes to a place, along one route from the transmitter.
import ./earth { Route }
import ./hop { MinTakeoff, Patch, Ray }
import ./layer { Layer }

// There's a color for each of these counts.
pub const most_hops = 12
pub type Hops = Int where 1 <= it <= most_hops, "must be from 1 to 12"

pub data Signal { frequency_mhz: F64, layer: Layer, min_takeoff: MinTakeoff = 0.0 }

// The layer above the midpoint of hop number `index`, from 0, when each hop is `length_km` long.
pub fn patch_for(layer: Layer, route: Route, length_km: F64, index: Int) -> Patch {
  layer.above(route.place_at((F64(index) + 0.5) * length_km))
}

// The ray that leaves the antenna, on a path of this many equal hops.
pub fn first_ray(layer: Layer, route: Route, distance_km: F64, hops: Hops) -> Ray {
  length_km = distance_km / F64(hops)
  Ray { height_km: patch_for(layer, route, length_km, 0).height_km, length_km }
}

// Whether the layer returns hop number `index`. Only the first one has to leave from the antenna.
fn Signal.makes_hop(self, route: Route, length_km: F64, index: Int) -> Bool {
  // The minimum doesn't apply to later hops, and one of 0 refuses nothing.
  claim if index != 0 or @min_takeoff == 0.0 {
    result == hop.is_usable(@frequency_mhz, patch_for(@layer, route, length_km, index), length_km)
  }

  patch = patch_for(@layer, route, length_km, index)
  hop.is_usable(@frequency_mhz, patch, length_km)
    and not (index == 0 and Ray { height_km: patch.height_km, length_km }.is_too_low(@min_takeoff))
}

// Whether the signal covers the distance in exactly this many equal hops.
pub fn Signal.lands(self, route: Route, distance_km: F64, hops: Hops) -> Bool {
  spec hop_km = distance_km / F64(hops)
  claim result == every index in 0..hops { @makes_hop(route, hop_km, index) }

  // The same, with the antenna's part and the layer's apart, which is how a path's limit sees it.
  spec is_launched = not first_ray(@layer, route, distance_km, hops).is_too_low(@min_takeoff)
  claim result
    == (is_launched and every index in 0..hops {
      hop.is_usable(@frequency_mhz, patch_for(@layer, route, hop_km, index), hop_km)
    })

  length_km = distance_km / F64(hops)
  for index in 0..hops {
    if not @makes_hop(route, length_km, index) { return false }
  }

  prove @makes_hop(route, length_km, 0)
  true
}

// Returns none if no count up to `max_hops` lands at this distance.
pub fn Signal.fewest_hops(self, route: Route, distance_km: F64, max_hops: Hops) -> Hops? {
  claim if result is some(hops) { hops <= max_hops and @lands(route, distance_km, hops) }
  claim every hops: Hops {
    if hops <= max_hops and @lands(route, distance_km, hops) {
      result is some(fewest) and fewest <= hops
    }
  }

  // The proofs that compare two calls need to know that these didn't panic.
  claim every hops in 1..=(result else max_hops) { @lands(route, distance_km, hops) returns _ }

  for hops in 1..=max_hops {
    if @lands(route, distance_km, hops) { return hops }
  }

  none
}

// How far above the horizon the first of a path's equal hops leaves.
spec fn first_takeoff_degrees(layer: Layer, route: Route, distance_km: F64, hops: Hops) -> F64 {
  length_km = distance_km / F64(hops)
  Ray { height_km: patch_for(layer, route, length_km, 0).height_km, length_km }.takeoff_degrees()
}

pub proof fn no_place_is_reached_below_the_minimum(
  signal: Signal,
  route: Route,
  distance_km: F64,
  max_hops: Hops,
) {
  claim if signal.fewest_hops(route, distance_km, max_hops) is some(hops) {
    not (first_takeoff_degrees(signal.layer, route, distance_km, hops) < signal.min_takeoff)
  }
}

pub proof fn raising_the_minimum_never_helps(
  signal: Signal,
  raised: MinTakeoff,
  route: Route,
  distance_km: F64,
  max_hops: Hops,
) {
  require raised >= signal.min_takeoff

  spec stricter = Signal { ..signal, min_takeoff: raised }
  claim if signal.fewest_hops(route, distance_km, max_hops) returns before
      and stricter.fewest_hops(route, distance_km, max_hops) returns after {
    if after is some(hops) { before is some(fewest) and fewest <= hops }
  }

  // A count that still lands did before, so it can't be below the fewest that did.
  if signal.fewest_hops(route, distance_km, max_hops) returns before {
    prove every hops in 1..=(before else max_hops) {
      signal.lands(route, distance_km, hops) returns _
        and if stricter.lands(route, distance_km, hops) returns still_lands {
          if still_lands { before == hops }
        }
    }
  }
}
