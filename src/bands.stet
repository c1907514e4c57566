// Codes a picture as independent bands of rows, on all cores. With a loom, they hold only the
// places where the picture differs from the cloth that it draws.
part proofs/bands

import parallel
import ./blocks
import ./damage { Damage }
import ./limit { Limits, meets_limits }
import ./picture { Picture, Shape }
import ./repeat { Loom }

// Each band learns its odds afresh, which costs little over this many rows.
const band_rows = 256

fn band_count(shape: Shape) -> Int { shape.height.ceil_div(band_rows) }

fn band_shape(shape: Shape, top: Int) -> Shape {
  Shape { ..shape, height: min(band_rows, shape.height - top) }
}

// Whether the loom, if there is one, draws pictures of this shape.
fn draws(loom: Loom?, shape: Shape) -> Bool {
  if loom is some(drawing) { drawing.shape == shape } else { true }
}

pub fn encode(picture: Picture, loom: Loom?, limits: Limits) -> List<List<u8>> {
  require draws(loom, picture.shape)
  claim never panics
  claim terminates
  claim decode(picture.shape, result, loom, limits) returns restored
    and meets_limits(restored.samples, picture.samples, picture.shape.channels, limits)

  bands =
    parallel.filled_by(band_count(picture.shape), band => encode_band(picture, band, loom, limits))
  proof bands_restore(picture, bands, loom, limits)
  bands
}

fn encode_band(picture: Picture, band: Int, loom: Loom?, limits: Limits) -> List<u8> {
  require 0 <= band < band_count(picture.shape), draws(loom, picture.shape)
  claim if decode_band(picture.shape, band, result, loom, limits) returns decoded {
    decoded is some(restored)
      and meets_limits(
        restored,
        band_of(picture.shape, picture.samples, band),
        picture.shape.channels,
        limits,
      )
  }

  top = band * band_rows
  shape = band_shape(picture.shape, top)
  expected = loom?.rows(top, top + shape.height)
  blocks.encode(shape, picture.rows(top, top + shape.height), expected, limits)
}

pub fn decode(shape: Shape, bands: [List<u8>], loom: Loom?, limits: Limits) -> Picture {
  require draws(loom, shape)
  claim never panics
  claim terminates
  claim if bands.size == band_count(shape) {
    every band, coded in bands { decode_band(shape, band, coded, loom, limits) returns _ }
  }

  claim succeeds
    == (bands.size == band_count(shape)
      and every band, coded in bands { decode_band(shape, band, coded, loom, limits) is not none })
  claim if succeeds {
    result.shape == shape and every band, coded in bands {
      decode_band(shape, band, coded, loom, limits) == band_of(shape, result.samples, band)
    }
  }

  if bands.size != band_count(shape) { fail Damage.malformed }
  var samples = List.filled(shape.sample_count(), u8(0)), is_whole = List.filled(bands.size, false)
  band_size = band_rows * shape.row_size()
  parallel.each_index(bands.size, band => {
    invariant every done in 0..band {
      if decode_band(shape, done, bands[done], loom, limits) is some(rows) {
        is_whole[done] and rows == band_of(shape, samples, done)
      } else {
        not is_whole[done]
      }
    }

    restored = decode_band(shape, band, bands[band], loom, limits)
    is_whole[band] = restored is not none
    if restored is some(rows) { samples.chunk_up_to(band, band_size).copy_from(rows) }
  })

  if is_whole.has(false) { fail Damage.malformed }
  Picture { shape, samples }
}

// Returns none if the band is malformed.
fn decode_band(shape: Shape, band: Int, coded: [u8], loom: Loom?, limits: Limits) -> List<u8>? {
  require 0 <= band < band_count(shape), draws(loom, shape)
  claim never panics
  claim terminates
  claim if result is some(rows) { rows.size == band_end(shape, band) - band_start(shape, band) }

  top = band * band_rows
  part = band_shape(shape, top)
  blocks.decode(part, coded, loom?.rows(top, top + part.height), limits) catch _ { return none }
}

spec fn band_start(shape: Shape, band: Int) -> Int { band * (band_rows * shape.row_size()) }

spec fn band_end(shape: Shape, band: Int) -> Int {
  min(band_start(shape, band + 1), shape.sample_count())
}

spec fn band_of(shape: Shape, samples: [u8], band: Int) -> [u8] {
  require 0 <= band < band_count(shape), samples.size == shape.sample_count()

  samples[band_start(shape, band)..band_end(shape, band)]
}
