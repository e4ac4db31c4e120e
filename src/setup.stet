// The settings that decide where one run's signal is heard. How that's drawn is up to a View.
import ./earth { Polar, Site }
import ./signal { Hops, Signal }
import ./skip

pub data Setup { signal: Signal, transmitter: Site, max_hops: Hops }

// The map and the receivers both ask this, so they agree on a place's count.
pub fn Setup.fewest_hops(self, place: Polar) -> Hops? {
  @signal.fewest_hops(@transmitter.route(place.bearing), place.distance_km, @max_hops)
}

pub fn Setup.skip_km(self, bearing: F64) -> Int? {
  skip.first_landing_km(@signal, @transmitter.route(bearing))
}
