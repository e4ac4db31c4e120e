// A synthetic F2 layer, whose critical frequency and height wander around their means.
import extra/perlin
import ./earth
import ./hop { Patch }

pub type Positive = F64 where it > 0.0 and it.is_finite(), "must be above 0"

// The most that the critical frequency strays from its mean, as a fraction of it. Above 1, it could
// be negative.
pub type Lumpiness = F64 where 0.0 <= it <= 1.0, "must be from 0 to 1"

// About how far it is from one large patch to the next.
const patch_spacing_km = 4000.0

pub type Layer {
  mean: Patch,
  lumpiness: Lumpiness,
  critical_noise: perlin.Noise,
  height_noise: perlin.Noise,
}

pub fn Layer.new(
  critical_mhz: Positive,
  height_km: Positive,
  lumpiness: Lumpiness,
  seed: u64,
) -> Layer {
  grid_spacing = patch_spacing_km / earth.radius_km
  Layer {
    mean: Patch { critical_mhz, height_km },
    lumpiness,
    critical_noise: perlin.Noise { grid_spacing, seed, octaves: 3 },
    height_noise: perlin.Noise { grid_spacing, seed: ~seed, octaves: 2 },
  }
}

// The noise is sampled in three dimensions, so that it has no seam at the date line or the poles.
pub fn Layer.above(self, place: earth.Place) -> Patch {
  critical_swing = @lumpiness * @critical_noise.sample_3d(place.x, place.y, place.z)

  // The height strays half as far, which keeps the layer off the ground.
  height_swing = @lumpiness / 2.0 * @height_noise.sample_3d(place.x, place.y, place.z)
  Patch {
    critical_mhz: @mean.critical_mhz * (1.0 + critical_swing),
    height_km: @mean.height_km * (1.0 + height_swing),
  }
}

// The layer is nowhere higher than this.
pub fn Layer.ceiling_km(self) -> F64 { @mean.height_km * (1.0 + @lumpiness / 2.0) }

// The layer is nowhere lower than this.
pub fn Layer.floor_km(self) -> F64 { @mean.height_km * (1.0 - @lumpiness / 2.0) }
