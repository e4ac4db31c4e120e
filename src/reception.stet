// What one exact spot hears. Nothing here depends on the map.
import ./dial { Step }
import ./earth { Polar, Site }
import ./layer { Layer }
import ./signal { Hops, Limit, Signal, path_limit }

pub type Reception = heard(Hops) | skip | unreachable

pub fn at(signal: Signal, transmitter: Site, max_hops: Hops, place: Polar) -> Reception {
  route = transmitter.route(place.bearing)
  if signal.fewest_hops(route, place.distance_km, max_hops) is some(hops) { return :heard(hops) }
  is_skipped = signal.skip_km(route) is some(km) and place.distance_km < F64(km)
  if is_skipped { :skip } else { :unreachable }
}

// The limit of each count of hops, from one up. It's none for a count that's too long.
pub fn limits(layer: Layer, transmitter: Site, max_hops: Hops, place: Polar) -> List<Limit?> {
  route = transmitter.route(place.bearing)
  List.filled_by(max_hops, i => path_limit(layer, route, place.distance_km, i + 1))
}

// Returns none if every count is too long.
pub fn highest_usable(layer: Layer, transmitter: Site, max_hops: Hops, place: Polar) -> Step? {
  dial.round_down(
    try limits(layer, transmitter, max_hops, place).filter_map(limit => limit?.mhz).max()
  )
}
