// What one exact spot hears. Nothing here depends on the map.
import ./earth { Polar, Site }
import ./signal { Hops, Signal }

pub type Reception = heard(Hops) | skip | unreachable

pub fn at(signal: Signal, transmitter: Site, max_hops: Hops, place: Polar) -> Reception {
  route = transmitter.route(place.bearing)
  if signal.fewest_hops(route, place.distance_km, max_hops) is some(hops) { return :heard(hops) }
  is_skipped = signal.skip_km(route) is some(km) and place.distance_km < F64(km)
  if is_skipped { :skip } else { :unreachable }
}
