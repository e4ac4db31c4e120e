// The highest frequencies that the paths to one place carry.
import ./earth { Route }
import ./hop { MinTakeoff, Ray }
import ./layer { Layer }
import ./signal { Hops, Signal, first_ray, patch_for }

// No frequency is above or below a NaN, so it couldn't be a limit.
pub type LimitMhz = F64 where not it.is_nan()

// The most that a path carries, the first hop that carries no more, and the antenna's ray.
pub data Limit { mhz: LimitMhz, weakest_hop: Hops, first_ray: Ray }

// Returns none if one of the equal hops needs a ray below the horizon.
pub fn path_limit(layer: Layer, route: Route, distance_km: F64, hops: Hops) -> Limit? {
  // The path works at just the frequencies up to its limit, unless it's too low.
  claim every frequency_mhz: F64 {
    every min_takeoff: MinTakeoff {
      Signal { frequency_mhz, layer, min_takeoff }.lands(route, distance_km, hops)
        == (result is some(limit)
          and frequency_mhz <= limit.mhz
          and not limit.first_ray.is_too_low(min_takeoff))
    }
  }

  length_km = distance_km / F64(hops)
  var mhz = F64.infinity(), weakest_hop: Hops = 1
  for index in 0..hops {
    // The hops so far all work at just the frequencies up to `mhz`.
    invariant every frequency_mhz: F64 {
      if index > 0 {
        (frequency_mhz <= mhz) == every done in 0..index {
          hop.is_usable(frequency_mhz, patch_for(layer, route, length_km, done), length_km)
        }
      }
    }

    invariant if index == 0 { mhz == F64.infinity() }

    patch = patch_for(layer, route, length_km, index)
    if Ray { height_km: patch.height_km, length_km }.is_too_long() { return none }
    carried_mhz: LimitMhz = hop.highest_mhz(patch, length_km)
    if carried_mhz < mhz {
      mhz = carried_mhz
      weakest_hop = index + 1
    }
  }

  Limit { mhz, weakest_hop, first_ray: first_ray(layer, route, distance_km, hops) }
}

pub data Limits {
  by_count: List<Limit?>,  // from one hop up, with none for a count that's too long
  highest_mhz: LimitMhz?,  // the most that any carries, or none if each is too long or too low
}

// The limits of the counts up to `max_hops`. They don't depend on the signal's own frequency.
pub fn of_each_count(signal: Signal, route: Route, distance_km: F64, max_hops: Hops) -> Limits {
  claim result.by_count.size == max_hops
  claim every i, limit in result.by_count {
    identical(limit, path_limit(signal.layer, route, distance_km, i + 1))
  }

  claim if result.highest_mhz is some(highest) {
    any hops in 1..=max_hops {
      path_limit(signal.layer, route, distance_km, hops) is some(limit)
        and not limit.first_ray.is_too_low(signal.min_takeoff)
        and identical(limit.mhz, highest)
    }
  }

  claim every frequency_mhz: F64 {
    every hops in 1..=max_hops {
      retuned = Signal { ..signal, frequency_mhz }
      if retuned.lands(route, distance_km, hops) returns does_land {
        if does_land {
          result.highest_mhz is some(highest) and frequency_mhz <= highest
        }
      }
    }
  }

  var by_count = List<Limit?>(), highest_mhz: LimitMhz? = none
  for hops in 1..=max_hops {
    path = path_limit(signal.layer, route, distance_km, hops)
    by_count.push(path)
    limit = path else continue
    if limit.first_ray.is_too_low(signal.min_takeoff) { continue }
    if not (highest_mhz is some(highest) and limit.mhz <= highest) { highest_mhz = limit.mhz }
  }

  Limits { by_count, highest_mhz }
}

// Some count lands at just the frequencies up to the highest limit.
pub proof fn lands_up_to_the_highest_limit(
  signal: Signal,
  frequency_mhz: F64,
  route: Route,
  distance_km: F64,
  max_hops: Hops,
) {
  spec retuned = Signal { ..signal, frequency_mhz }
  claim if retuned.fewest_hops(route, distance_km, max_hops) returns fewest
      and of_each_count(signal, route, distance_km, max_hops) returns limits {
    (fewest is not none) == (limits.highest_mhz is some(mhz) and frequency_mhz <= mhz)
  }
}
