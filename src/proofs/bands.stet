// Lemmas that take the limit from each band to the whole picture.
part of bands

// Every sample is in some band.
proof fn bands_add_up(picture: Picture, limit: Limit) {
  claim every restored: List<u8> {
    if restored.size == picture.samples.size and every band in 0..band_count(picture.shape) {
      meets_limit(
        band_of(picture.shape, restored, band),
        band_of(picture.shape, picture.samples, band),
        limit,
      )
    } {
      meets_limit(restored, picture.samples, limit)
    }
  } by {
    prove every at in 0..picture.samples.size {
      band = at / (band_rows * picture.shape.row_size())
      0 <= band < band_count(picture.shape)
        and band_start(picture.shape, band) <= at < band_end(picture.shape, band)
    }
  }
}

proof fn bands_restore(picture: Picture, bands: [List<u8>], loom: Loom?, limit: Limit) {
  require draws(loom, picture.shape), bands.size == band_count(picture.shape)
  require every band, coded in bands {
    if decode_band(picture.shape, band, coded, loom, limit) returns decoded {
      decoded is some(restored)
        and meets_limit(restored, band_of(picture.shape, picture.samples, band), limit)
    }
  }

  claim decode(picture.shape, bands, loom, limit) succeeds
  claim if decode(picture.shape, bands, loom, limit) returns restored {
    meets_limit(restored.samples, picture.samples, limit)
  }

  bands_add_up(picture, limit)
}
