// Codes a picture as independent bands of rows, on all cores. With a loom, they hold only the
// places where the picture differs from the cloth that it draws.
import parallel
import ./blocks
import ./damage { Damage }
import ./limit { Limit }
import ./picture { Picture, Shape }
import ./repeat { Loom }

// Each band learns its odds afresh, which costs little over this many rows.
const band_rows = 256

fn band_shape(shape: Shape, top: Int) -> Shape {
  Shape { ..shape, height: min(band_rows, shape.height - top) }
}

pub fn encode(picture: Picture, loom: Loom?, limit: Limit) -> List<List<u8>> {
  parallel.filled_by(picture.shape.height.ceil_div(band_rows), band => {
    top = band * band_rows
    shape = band_shape(picture.shape, top)
    expected = loom?.rows(top, top + shape.height)
    blocks.encode(shape, picture.rows(top, top + shape.height), expected, limit)
  })
}

pub fn decode(shape: Shape, bands: [List<u8>], loom: Loom?, limit: Limit) -> Picture {
  require if loom is some(drawing) { drawing.shape == shape } else { true }
  claim never panics
  claim terminates
  claim if succeeds { result.shape == shape }

  if bands.size != shape.height.ceil_div(band_rows) { fail Damage.malformed }
  var samples = List.filled(shape.sample_count(), u8(0))
  samples.parallel_chunks(band_rows * shape.row_size(), (start, edit rows) => {
    top = start / shape.row_size()
    band = band_shape(shape, top)
    expected = loom?.rows(top, top + band.height)
    prove rows.size == band.sample_count() by { band_of_chunk(shape, start, rows.size) }
    rows.copy_from(blocks.decode(band, bands[top / band_rows], expected, limit))
  })

  Picture { shape, samples }
}

proof fn band_of_chunk(shape: Shape, start: Int, size: Int) {
  require 0 <= start < shape.sample_count(), start % (band_rows * shape.row_size()) == 0
  require size == min(band_rows * shape.row_size(), shape.sample_count() - start)
  claim size == min(band_rows, shape.height - start / shape.row_size()) * shape.row_size()

  band = start / (band_rows * shape.row_size())
  prove start == band * band_rows * shape.row_size()
  prove start / shape.row_size() == band * band_rows
}
