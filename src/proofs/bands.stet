// Lemmas that take the limit from each band to the whole picture.
part of bands

// Every sample is in some band.
proof fn bands_add_up(picture: Picture, limits: Limits) {
  claim every restored: List<u8> {
    if restored.size == picture.samples.size and every band in 0..band_count(picture.shape) {
      meets_limits(
        band_of(picture.shape, restored, band),
        band_of(picture.shape, picture.samples, band),
        picture.shape.channels,
        limits,
      )
    } {
      meets_limits(restored, picture.samples, picture.shape.channels, limits)
    }
  } by {
    prove every at in 0..picture.samples.size {
      band = at / (band_rows * picture.shape.row_size())
      0 <= band < band_count(picture.shape)
        and band_start(picture.shape, band) <= at < band_end(picture.shape, band)
    }
  }
}

proof fn bands_restore(picture: Picture, bands: [List<u8>], loom: Loom?, limits: Limits) {
  require draws(loom, picture.shape), bands.size == band_count(picture.shape)
  require every band, coded in bands {
    if decode_band(picture.shape, band, coded, loom, limits) returns decoded {
      decoded is some(restored)
        and meets_limits(
          restored,
          band_of(picture.shape, picture.samples, band),
          picture.shape.channels,
          limits,
        )
    }
  }

  claim decode(picture.shape, bands, loom, limits) succeeds
  claim if decode(picture.shape, bands, loom, limits) returns restored {
    meets_limits(restored.samples, picture.samples, picture.shape.channels, limits)
  }

  bands_add_up(picture, limits)
}
