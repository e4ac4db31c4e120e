// A spherical earth, and the great circles that signals follow around it.
import math { pi }
import vectors { Vec3, vec3 }

pub const radius_km = 6371.0
pub const antipode_km = pi * radius_km
pub const antipode_whole_km = 20_016  // This is rounded up.

pub type Latitude = F64 where -90.0 <= it <= 90.0, "must be from -90 to 90"
pub type Longitude = F64 where -180.0 <= it <= 180.0, "must be from -180 to 180"

// A place on the ground, as a unit vector from the earth's center. The z axis is the north pole.
pub type Place = Vec3<F64>

// A place with its compass. At a pole, the compass is that of a point just short of the pole on the
// given meridian.
pub type Site { place: Place, north: Vec3<F64>, east: Vec3<F64> }

pub fn Site.new(latitude: Latitude, longitude: Longitude) -> Site {
  up = latitude.to_radians()
  around = longitude.to_radians()
  place = vec3(up.cos() * around.cos(), up.cos() * around.sin(), up.sin())
  east = vec3(-around.sin(), around.cos(), 0.0)
  Site { place, north: place.cross(east), east }
}

// The great circle that leaves a site in one direction.
pub type Route { start: Place, heading: Vec3<F64> }

// A bearing is in degrees, clockwise from north.
pub fn Site.route(self, bearing: F64) -> Route {
  angle = bearing.to_radians()
  Route { start: @place, heading: @north.scale(angle.cos()) + @east.scale(angle.sin()) }
}

pub fn Route.place_at(self, distance_km: F64) -> Place {
  angle = distance_km / radius_km
  @start.scale(angle.cos()) + @heading.scale(angle.sin())
}

// A place's bearing in degrees, and its distance, from the transmitter.
pub data Polar { bearing: F64, distance_km: F64 }

// Rounding leaves a few nanometers of what should be nothing. That could put a place on the wrong
// side of the transmitter's meridian, or tell apart two ways to write one place.
fn without_rounding_error(part: F64) -> F64 {
  if part.abs() < 1e-14 { 0.0 } else { part }
}

// The short path. Every bearing leads to the site itself and to its antipode, so within a meter of
// either, it's north.
pub fn Site.path_to(self, other: Site) -> Polar {
  east = without_rounding_error(other.place.dot(@east))
  north = without_rounding_error(other.place.dot(@north))
  distance_km = radius_km * east.hypot(north).atan2(other.place.dot(@place))
  is_any_bearing = min(distance_km, antipode_km - distance_km) <= 0.001
  Polar { bearing: if is_any_bearing { 0.0 } else { east.atan2(north).to_degrees() }, distance_km }
}
