// Where a signal comes down, along one route from the transmitter.
import ./earth { Route }
import ./hop { MinTakeoff, Patch, Ray }
import ./layer { Layer }

// There's a color for each of these counts.
pub const most_hops = 12
pub type Hops = Int where 1 <= it <= most_hops, "must be from 1 to 12"

pub data Signal { frequency_mhz: F64, layer: Layer, min_takeoff: MinTakeoff = 0.0 }

// The layer above the midpoint of hop number `index`, from 0, when each hop is `length_km` long.
fn patch_for(layer: Layer, route: Route, length_km: F64, index: Int) -> Patch {
  layer.above(route.place_at((F64(index) + 0.5) * length_km))
}

// Whether the layer returns that hop. Only the first one has to leave from the antenna.
fn Signal.makes_hop(self, route: Route, length_km: F64, index: Int) -> Bool {
  // The minimum doesn't apply to later hops, and one of 0 refuses nothing.
  claim if index != 0 or @min_takeoff == 0.0 {
    result == hop.is_usable(@frequency_mhz, patch_for(@layer, route, length_km, index), length_km)
  }

  patch = patch_for(@layer, route, length_km, index)
  hop.is_usable(@frequency_mhz, patch, length_km)
    and not (index == 0 and Ray { height_km: patch.height_km, length_km }.is_too_low(@min_takeoff))
}

// Whether the signal covers the distance in exactly this many equal hops.
pub fn Signal.lands(self, route: Route, distance_km: F64, hops: Hops) -> Bool {
  claim result == every index in 0..hops { @makes_hop(route, distance_km / F64(hops), index) }

  length_km = distance_km / F64(hops)
  for index in 0..hops {
    if not @makes_hop(route, length_km, index) { return false }
  }

  true
}

// Returns none if no count up to `max_hops` lands at this distance.
pub fn Signal.fewest_hops(self, route: Route, distance_km: F64, max_hops: Hops) -> Hops? {
  claim if result is some(hops) { hops <= max_hops and @lands(route, distance_km, hops) }
  claim every hops: Hops {
    if hops <= max_hops and @lands(route, distance_km, hops) {
      result is some(fewest) and fewest <= hops
    }
  }

  // The proofs that compare two calls need to know that these didn't panic.
  claim every hops in 1..=(result else max_hops) { @lands(route, distance_km, hops) returns _ }

  for hops in 1..=max_hops {
    if @lands(route, distance_km, hops) { return hops }
  }

  none
}

// No frequency is above or below a NaN, so it couldn't be a limit.
pub type LimitMhz = F64 where not it.is_nan()

// The most that a path carries, the first hop that carries no more, and the antenna's ray.
pub data Limit { mhz: LimitMhz, weakest_hop: Hops, first_ray: Ray }

// Returns none if one of the equal hops needs a ray below the horizon.
pub fn path_limit(layer: Layer, route: Route, distance_km: F64, hops: Hops) -> Limit? {
  // The path works at just the frequencies up to its limit, unless it's too low.
  claim every frequency_mhz: F64 {
    every min_takeoff: MinTakeoff {
      Signal { frequency_mhz, layer, min_takeoff }.lands(route, distance_km, hops)
        == (result is some(limit)
          and frequency_mhz <= limit.mhz
          and not limit.first_ray.is_too_low(min_takeoff))
    }
  }

  length_km = distance_km / F64(hops)
  var mhz = F64.infinity(), weakest_hop: Hops = 1
  for index in 0..hops {
    patch = patch_for(layer, route, length_km, index)
    if Ray { height_km: patch.height_km, length_km }.is_too_long() { return none }
    carried_mhz: LimitMhz = hop.highest_mhz(patch, length_km)
    if carried_mhz < mhz {
      mhz = carried_mhz
      weakest_hop = index + 1
    }
  }

  first = patch_for(layer, route, length_km, 0)
  Limit { mhz, weakest_hop, first_ray: Ray { height_km: first.height_km, length_km } }
}

// The most that any count up to `max_hops` carries, or none if each is too long or too low.
pub fn highest_limit_mhz(
  layer: Layer,
  min_takeoff: MinTakeoff,
  route: Route,
  distance_km: F64,
  max_hops: Hops,
) -> LimitMhz? {
  claim if result is some(highest) {
    any hops in 1..=max_hops {
      path_limit(layer, route, distance_km, hops) is some(limit)
        and not limit.first_ray.is_too_low(min_takeoff)
        and identical(limit.mhz, highest)
    }
  }

  claim every frequency_mhz: F64 {
    every hops in 1..=max_hops {
      signal = Signal { frequency_mhz, layer, min_takeoff }
      if signal.lands(route, distance_km, hops) returns does_land {
        if does_land { result is some(highest) and frequency_mhz <= highest }
      }
    }
  }

  var highest_mhz: LimitMhz? = none
  for hops in 1..=max_hops {
    limit = path_limit(layer, route, distance_km, hops) else continue
    if limit.first_ray.is_too_low(min_takeoff) { continue }
    if not (highest_mhz is some(highest) and limit.mhz <= highest) { highest_mhz = limit.mhz }
  }

  highest_mhz
}

// Some count lands at just the frequencies up to the highest limit.
pub proof fn lands_up_to_the_highest_limit(
  signal: Signal,
  route: Route,
  distance_km: F64,
  max_hops: Hops,
) {
  claim if signal.fewest_hops(route, distance_km, max_hops) returns fewest
      and highest_limit_mhz(
        signal.layer, signal.min_takeoff, route, distance_km, max_hops,
      ) returns highest {
    (fewest is not none) == (highest is some(mhz) and signal.frequency_mhz <= mhz)
  }

  prove every hops in 1..=max_hops {
    if path_limit(signal.layer, route, distance_km, hops) returns path {
      if signal.lands(route, distance_km, hops) returns does_land {
        does_land
          == (path is some(limit)
            and signal.frequency_mhz <= limit.mhz
            and not limit.first_ray.is_too_low(signal.min_takeoff))
      }
    }
  }
}

// How far above the horizon the first of a path's equal hops leaves.
spec fn first_takeoff_degrees(layer: Layer, route: Route, distance_km: F64, hops: Hops) -> F64 {
  length_km = distance_km / F64(hops)
  Ray { height_km: patch_for(layer, route, length_km, 0).height_km, length_km }.takeoff_degrees()
}

pub proof fn no_place_is_reached_below_the_minimum(
  signal: Signal,
  route: Route,
  distance_km: F64,
  max_hops: Hops,
) {
  claim if signal.fewest_hops(route, distance_km, max_hops) is some(hops) {
    not (first_takeoff_degrees(signal.layer, route, distance_km, hops) < signal.min_takeoff)
  }

  if signal.fewest_hops(route, distance_km, max_hops) is some(hops) {
    prove signal.makes_hop(route, distance_km / F64(hops), 0)
  }
}

pub proof fn raising_the_minimum_never_helps(
  signal: Signal,
  raised: MinTakeoff,
  route: Route,
  distance_km: F64,
  max_hops: Hops,
) {
  require raised >= signal.min_takeoff

  spec stricter = Signal { ..signal, min_takeoff: raised }
  claim if signal.fewest_hops(route, distance_km, max_hops) returns before
      and stricter.fewest_hops(route, distance_km, max_hops) returns after {
    if after is some(hops) { before is some(fewest) and fewest <= hops }
  }

  // A count that still lands did before, so it can't be below the fewest that did.
  if signal.fewest_hops(route, distance_km, max_hops) returns before {
    prove every hops in 1..=(before else max_hops) {
      signal.lands(route, distance_km, hops) returns _
        and if stricter.lands(route, distance_km, hops) returns still_lands {
          if still_lands { before == hops }
        }
    }
  }
}
