// What one exact spot hears. Nothing here depends on the map.
import ./coverage { BearingCount }
import ./dial { Step }
import ./earth { Polar }
import ./limit { Limit }
import ./setup { Setup }
import ./signal { Hops, Signal }

pub type Reception = heard(Hops) | skip | unreachable

pub fn at(setup: Setup, place: Polar) -> Reception {
  // The count is the one that a pixel centered there has, on any map.
  claim every count: BearingCount {
    zone = coverage.zone_by_the_rules(setup, count, place)
    if zone is :reached(hops) {
      result == :heard(hops)
    } else {
      zone is :off_globe or result is not :heard(_)
    }
  }

  if setup.fewest_hops(place) is some(hops) { return :heard(hops) }
  is_skipped = setup.skip_km(place.bearing) is some(km) and place.distance_km < F64(km)
  if is_skipped { :skip } else { :unreachable }
}

// What a spot could hear, if the transmitter changed its frequency.
pub data Prospects {
  limits: List<Limit?>,   // from one hop up, with none for a count that's too long
  highest_usable: Step?,  // none if every count is too long or too low
}

pub fn prospects(setup: Setup, place: Polar) -> Prospects {
  route = setup.transmitter.route(place.bearing)
  limits = limit.of_each_count(setup.signal, route, place.distance_km, setup.max_hops)
  highest_usable = limits.highest_mhz.map(mhz => dial.round_down(mhz))
  Prospects { limits: limits.by_count, highest_usable }
}

// A run at the highest usable frequency, as it's printed, is heard, and one at the next step isn't.
pub proof fn the_highest_usable_frequency_is_exact(setup: Setup, place: Polar, frequency_mhz: F64) {
  spec rerun = Setup { ..setup, signal: Signal { ..setup.signal, frequency_mhz } }
  claim if at(rerun, place) returns reception and prospects(setup, place) returns found {
    is_heard = reception is :heard(_)
    match found.highest_usable {
      some(step) => {
        is_at_step = step.hundredths.value() != 0 and step.printed().to_float() == frequency_mhz
        is_at_next = step.next().printed().to_float() == frequency_mhz
        (if is_at_step { is_heard }) and (if is_at_next { not is_heard })
      }
      none => not is_heard
    }
  }

  limit.lands_up_to_the_highest_limit(
    setup.signal,
    frequency_mhz,
    setup.transmitter.route(place.bearing),
    place.distance_km,
    setup.max_hops,
  )
}
