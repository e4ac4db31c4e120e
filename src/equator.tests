// A slow, plain model of a path along the equator, to test signal, limit and skip against.
import ./earth { Route, Site }
import ./signal { Signal }

pub fn eastward() -> Route { Site(0.0, 0.0).route(90.0) }

// Works out a path along the equator from straight lines in its plane, with no angle of incidence.
pub fn model_lands(signal: Signal, distance_km: F64, hops: Int) -> Bool {
  arc = distance_km / 6371.0 / F64(hops)
  for index in 0..hops {
    start = Site(0.0, (arc * F64(index)).to_degrees()).place
    middle = Site(0.0, (arc * (F64(index) + 0.5)).to_degrees()).place
    patch = signal.layer.above(middle)
    ray = middle.scale(6371.0 + patch.height_km) - start.scale(6371.0)
    if ray.dot(start) < 0.0 { return false }
    lowest = if index == 0 { signal.min_takeoff.to_radians() } else { 0.0 }
    if ray.dot(start).atan2(ray.cross(start).length()) < lowest { return false }
    if signal.frequency_mhz * ray.dot(middle) / ray.length() > patch.critical_mhz { return false }
  }

  true
}
