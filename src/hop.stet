// One hop: up from the ground, off the layer as if it were a mirror, and down again.
import math { pi }
import ./earth { radius_km }

// The layer above one place.
pub data Patch { critical_mhz: F64, height_km: F64 }

// The angle of incidence, in radians from the vertical, of a ray that leaves along the horizon.
// Since the layer curves with the earth, no ray from the ground meets it at a wider angle.
fn incidence_cap(height_km: F64) -> F64 { (radius_km / (radius_km + height_km)).asin() }

// The ground that's covered by a ray that leaves along the horizon.
pub fn longest_km(height_km: F64) -> F64 { 2.0 * radius_km * (pi / 2.0 - incidence_cap(height_km)) }

// The angle of incidence, in radians from the vertical, at the middle of a hop of this length.
fn incidence(height_km: F64, length_km: F64) -> F64 {
  claim not (result > incidence_cap(height_km))

  half_arc = length_km / (2.0 * radius_km)
  across = radius_km * half_arc.sin()
  up = height_km + radius_km * (1.0 - half_arc.cos())
  min(across.atan2(up), incidence_cap(height_km))
}

// A hop's ray, which meets the layer at this height and comes down this far away.
pub data Ray { height_km: F64, length_km: F64 }

// Whether it would have to leave below the horizon.
pub inline fn Ray.is_too_long(self) -> Bool { not (@length_km <= longest_km(@height_km)) }

// How far above the horizon it leaves. Rounding mustn't take the longest one's angle below zero.
pub fn Ray.takeoff_degrees(self) -> F64 {
  half_arc = @length_km / (2.0 * radius_km)
  max(pi / 2.0 - incidence(@height_km, @length_km) - half_arc, 0.0).to_degrees()
}

// The lowest angle that an antenna can launch, in degrees above the horizon.
pub type MinTakeoff = F64 where 0.0 <= it <= 90.0, "must be from 0 to 90"

// No angle is below 0, so a map that has no minimum needn't work any out.
pub fn Ray.is_too_low(self, min_takeoff: MinTakeoff) -> Bool {
  claim result == (@takeoff_degrees() < min_takeoff)

  min_takeoff > 0.0 and @takeoff_degrees() < min_takeoff
}

// The secant law, for a hop that isn't too long.
pub fn highest_mhz(patch: Patch, length_km: F64) -> F64 {
  patch.critical_mhz / incidence(patch.height_km, length_km).cos()
}

// Whether the patch above a hop's midpoint returns this frequency to the hop's far end.
pub fn is_usable(frequency_mhz: F64, patch: Patch, length_km: F64) -> Bool {
  spec angle = incidence(patch.height_km, length_km)
  spec obeys_secant_law = frequency_mhz <= patch.critical_mhz / angle.cos()
  claim result == (obeys_secant_law and length_km <= longest_km(patch.height_km))

  // Capping the angle isn't enough: a longer hop's ray would have to pass through the ground.
  ray = Ray { height_km: patch.height_km, length_km }
  not ray.is_too_long() and frequency_mhz <= highest_mhz(patch, length_km)
}
