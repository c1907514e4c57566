// Codes a picture as independent bands of rows, on all cores. With a loom, they hold only the
// places where the picture differs from the cloth that it draws.
import parallel
import ./blocks
import ./damage { Damage }
import ./limit { Limit }
import ./picture { Picture, Shape }
import ./repeat { Loom }

// Each band learns its odds afresh, which costs little over this many rows.
const band_rows = 256

fn band_shape(shape: Shape, top: Int) -> Shape {
  Shape { ..shape, height: min(band_rows, shape.height - top) }
}

pub fn encode(picture: Picture, loom: Loom?, limit: Limit) -> List<List<u8>> {
  parallel.filled_by(picture.shape.height.ceil_div(band_rows), band => {
    top = band * band_rows
    shape = band_shape(picture.shape, top)
    expected = loom?.rows(top, top + shape.height)
    blocks.encode(shape, picture.rows(top, top + shape.height), expected, limit)
  })
}

pub fn decode(shape: Shape, bands: [List<u8>], loom: Loom?, limit: Limit) -> Picture {
  if bands.size != shape.height.ceil_div(band_rows) { fail Damage.malformed }
  var samples = List.filled(shape.sample_count(), u8(0))
  samples.parallel_chunks(band_rows * shape.row_size(), (start, edit rows) => {
    top = start / shape.row_size()
    band = band_shape(shape, top)
    expected = loom?.rows(top, top + band.height)
    rows.copy_from(blocks.decode(band, bands[top / band_rows], expected, limit))
  })

  Picture { shape, samples }
}
