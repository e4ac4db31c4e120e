import ./earth { Latitude, Longitude, Site }

fn patch_at(layer: Layer, latitude: Latitude, longitude: Longitude) -> Patch {
  layer.above(Site(latitude, longitude).place)
}

// Samples the whole globe, with about the same area for each sample.
fn survey(layer: Layer) -> List<Patch> {
  List.filled_by(2000, i => {
    latitude = ((F64(i) + 0.5) / 1000.0 - 1.0).asin().to_degrees()
    patch_at(layer, latitude, (F64(i) * 137.508).floor_mod(360.0) - 180.0)
  })
}

test "with no lumps, the layer is its mean" (seed: u64, latitude: Latitude, longitude: Longitude) {
  expect patch_at(Layer(7.0, 300.0, 0.0, seed), latitude, longitude)
    == Patch { critical_mhz: 7.0, height_km: 300.0 }
}

test "the lumpiness bounds the lumps" (
  lumpiness: Lumpiness,
  seed: u64,
  latitude: Latitude,
  longitude: Longitude,
) {
  patch = patch_at(Layer(8.0, 256.0, lumpiness, seed), latitude, longitude)
  expect patch.critical_mhz.is_near(8.0, 8.0 * lumpiness + 1e-12)
  expect patch.height_km.is_near(256.0, 128.0 * lumpiness + 1e-12)
  expect patch.height_km <= Layer(8.0, 256.0, lumpiness, seed).ceiling_km()
  expect patch.height_km >= Layer(8.0, 256.0, lumpiness, seed).floor_km()
}

test "a lumpy layer varies both ways, and keeps its means" {
  patches = survey(Layer(7.0, 300.0, 0.5, u64(each(0..3))))
  expect (patches.sum(patch => patch.critical_mhz) / 2000.0).is_near(7.0, 0.2)
  expect (patches.sum(patch => patch.height_km) / 2000.0).is_near(300.0, 5.0)
  expect patches.any(patch => patch.critical_mhz < 5.5 and patch.height_km > 300.0)
  expect patches.any(patch => patch.critical_mhz > 8.5 and patch.height_km < 300.0)
  expect patches.any(patch => patch.height_km < 265.0)
  expect patches.any(patch => patch.height_km > 335.0)
}

test "the seed chooses the layer" {
  expect survey(Layer(7.0, 300.0, 0.5, 1)) == survey(Layer(7.0, 300.0, 0.5, 1))
  expect survey(Layer(7.0, 300.0, 0.5, 1)) != survey(Layer(7.0, 300.0, 0.5, 2))
}

test "there's no seam at the date line" (seed: u64, latitude: Latitude) {
  layer = Layer(7.0, 300.0, 1.0, seed)
  west = patch_at(layer, latitude, 179.999)
  east = patch_at(layer, latitude, -179.999)
  expect west.critical_mhz.is_near(east.critical_mhz, 0.02)
  expect west.height_km.is_near(east.height_km, 0.2)
}
