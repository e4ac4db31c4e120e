// What one exact spot hears. Nothing here depends on the map.
import ./coverage { BearingCount }
import ./dial { Step }
import ./earth { Polar, Site }
import ./hop { MinTakeoff }
import ./layer { Layer }
import ./limit { Limit, highest_limit_mhz, lands_up_to_the_highest_limit, path_limit }
import ./setup { Setup }
import ./signal { Hops, Signal }

pub type Reception = heard(Hops) | skip | unreachable

pub fn at(setup: Setup, place: Polar) -> Reception {
  // The count is the one that a pixel centered there has, on any map.
  claim every count: BearingCount {
    zone = coverage.zone_by_the_rules(setup, count, place)
    if zone is :reached(hops) {
      result == :heard(hops)
    } else {
      zone is :off_globe or result is not :heard(_)
    }
  }

  if setup.fewest_hops(place) is some(hops) { return :heard(hops) }
  is_skipped = setup.skip_km(place.bearing) is some(km) and place.distance_km < F64(km)
  if is_skipped { :skip } else { :unreachable }
}

// The limit of each count of hops, from one up. It's none for a count that's too long.
pub fn limits(layer: Layer, transmitter: Site, max_hops: Hops, place: Polar) -> List<Limit?> {
  route = transmitter.route(place.bearing)
  List.filled_by(max_hops, i => path_limit(layer, route, place.distance_km, i + 1))
}

// Returns none if every count is too long or too low.
pub fn highest_usable(
  layer: Layer,
  min_takeoff: MinTakeoff,
  transmitter: Site,
  max_hops: Hops,
  place: Polar,
) -> Step? {
  route = transmitter.route(place.bearing)
  dial.round_down(try highest_limit_mhz(layer, min_takeoff, route, place.distance_km, max_hops))
}

// A run at the highest usable frequency, as it's printed, is heard, and one at the next step isn't.
pub proof fn the_highest_usable_frequency_is_exact(
  signal: Signal,
  transmitter: Site,
  max_hops: Hops,
  place: Polar,
) {
  claim if at(Setup { signal, transmitter, max_hops }, place) returns reception
      and highest_usable(
        signal.layer, signal.min_takeoff, transmitter, max_hops, place,
      ) returns highest {
    is_heard = reception is :heard(_)
    match highest {
      some(step) => {
        is_at_step =
          step.hundredths.value() != 0 and step.printed().to_float() == signal.frequency_mhz
        is_at_next = step.next().printed().to_float() == signal.frequency_mhz
        (if is_at_step { is_heard }) and (if is_at_next { not is_heard })
      }
      none => not is_heard
    }
  }

  lands_up_to_the_highest_limit(
    signal,
    transmitter.route(place.bearing),
    place.distance_km,
    max_hops,
  )
}
