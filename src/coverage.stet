// The map of where a signal is heard.
import math { tau }
import parallel
import ./earth { Polar }
import ./palette { Zone }
import ./ppm { Image }
import ./setup { Setup }
import ./signal { Hops, Signal }
import ./skip
import ./view { View }

// The rules for one place, with nothing worked out ahead. The skip zone is traced on `count` evenly
// spaced bearings.
pub spec fn zone_by_the_rules(setup: Setup, count: BearingCount, place: Polar) -> Zone {
  if place.distance_km > earth.antipode_km { return :off_globe }
  route = setup.transmitter.route(place.bearing)
  fewest = setup.signal.fewest_hops(route, place.distance_km, setup.max_hops)
  if fewest is some(hops) { return :reached(hops) }

  position = place.bearing * F64(count) / 360.0
  is_skipped = is_skipped_on(setup, count, position.floor(), place.distance_km)
    or is_skipped_on(setup, count, position.ceil(), place.distance_km)
  if is_skipped { :skip } else { :unreachable }
}

// Whether a distance is short of the first landing, on the bearing that's `steps` from north.
spec fn is_skipped_on(setup: Setup, count: BearingCount, steps: F64, distance_km: F64) -> Bool {
  index = steps.to_int() else return false
  route = setup.transmitter.route(360.0 * F64(index.floor_mod(count)) / F64(count))
  skip.first_landing_km(setup.signal, route) is some(km) and distance_km < F64(km)
}

// A multiple of eight, so that the bearings include the ones that are printed.
pub type BearingCount = Int where it > 0 and it % 8 == 0

// Wherever a skip zone could show, the bearings are about a pixel apart or less, or a kilometer if
// that's more, since skip distances are no finer.
pub fn bearing_count(signal: Signal, view: View) -> BearingCount {
  corner = F64(view.width).hypot(F64(view.height)) / 2.0
  radius = min(F64(skip.hop_limit_km(signal)) / max(view.km_per_pixel(), 1.0), corner)
  circumference = (tau * radius).to_int() else panic("the radius is within the map")
  (circumference + 1).round_up(8)
}

// The skip distance on evenly spaced bearings, from north. Searching each pixel's own bearing would
// take thousands of times as long as finding its hops.
type Outline { skips_km: List<Int?> } where skips_km.size > 0

spec fn Outline.is_traced(self, setup: Setup, count: BearingCount) -> Bool {
  @skips_km.size == count and every i, skip_km in @skips_km {
    route = setup.transmitter.route(360.0 * F64(i) / F64(count))
    skip_km == skip.first_landing_km(setup.signal, route)
  }
}

fn Outline.new(setup: Setup, view: View) -> Outline {
  claim result.is_traced(setup, bearing_count(setup.signal, view))

  count = bearing_count(setup.signal, view)
  Outline { skips_km: parallel.filled_by(count, i => setup.skip_km(360.0 * F64(i) / F64(count))) }
}

// Between two bearings, either one will do, so that no sliver is left beside the first landing.
fn Outline.contains(self, place: Polar) -> Bool {
  position = place.bearing * F64(@skips_km.size) / 360.0
  [position.floor(), position.ceil()].any(nearby => {
    index = nearby.to_int() else panic("a bearing is finite")
    @skips_km[index.floor_mod(@skips_km.size)] is some(km) and place.distance_km < F64(km)
  })
}

fn zone_at(setup: Setup, outline: Outline, place: Polar) -> Zone {
  spec route = setup.transmitter.route(place.bearing)
  spec fewest = setup.signal.fewest_hops(route, place.distance_km, setup.max_hops)
  claim if result is :reached(hops) { hops <= setup.max_hops and fewest == hops }
  claim if result is :skip | :unreachable { fewest is none }
  claim result is not :grid | :receiver
  claim (result is :off_globe) == (place.distance_km > earth.antipode_km)
  claim every count: BearingCount {
    if outline.is_traced(setup, count) { result == zone_by_the_rules(setup, count, place) }
  }

  if place.distance_km > earth.antipode_km { return :off_globe }
  match setup.fewest_hops(place) {
    some(hops) => :reached(hops)
    none => if outline.contains(place) { :skip } else { :unreachable }
  }
}

pub fn draw(setup: Setup, view: View) -> Image {
  claim result.width == view.width and result.height == view.height

  // Each pixel shows what happens at its own center.
  claim every i, color in result.pixels {
    place = view.center_of(i % view.width, i / view.width)
    zone = zone_by_the_rules(setup, bearing_count(setup.signal, view), place)
    color == palette.swatch(zone).color
  }

  // No pixel has the color of a count that the user didn't allow.
  claim every color in result.pixels {
    every hops: Hops {
      if color == palette.swatch(:reached(hops)).color { hops <= setup.max_hops }
    }
  }

  // The marker's color is kept for markers.
  claim every color in result.pixels { color != palette.swatch(:receiver).color }

  outline = Outline(setup, view)
  pixels = parallel.filled_by(view.width * view.height, i => {
    palette.swatch(zone_at(setup, outline, view.center_of(i % view.width, i / view.width))).color
  })

  Image { width: view.width, height: view.height, pixels }
}
