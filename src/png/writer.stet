// Writes a PNG file a few bands at a time, so that a long picture never has to be in memory whole.
import crc
import parallel
import ../picture { Details, Shape }
import ./deflate
import ./filters { filter_band }
import ./reader { ColorType, signature }
import ./zlib { Adler }

const band_bytes = 1 << 20
const bands_at_once = 16

// `rows(top, bottom)` returns those rows' samples, and `add` receives the file in pieces.
pub fn write<E>(
  shape: Shape,
  details: Details,
  rows: pure fn(Int, Int) -> List<u8>,
  add: fn([u8]) fails E,
) {
  add(opening(shape, details))
  band_rows = band_bytes.ceil_div(shape.row_size())
  tops = List.filled_by(shape.height.ceil_div(band_rows), band => band * band_rows)
  var checksum = Adler {}
  for batch in tops.chunks(bands_at_once) {
    bands = parallel.map(batch, top => {
      count = min(band_rows, shape.height - top)
      filtered = filter_band(rows(top, top + count), count, shape.row_size(), shape.channels)
      (chunk("IDAT", deflate.compress_piece(filtered)), Adler.of(filtered))
    })

    for (band, band_checksum) in bands {
      add(band)
      checksum = checksum.then(band_checksum)
    }
  }

  add(chunk("IDAT", deflate.stream_end(checksum)) + chunk("IEND", []))
}

// Everything that comes before the first band.
fn opening(shape: Shape, details: Details) -> List<u8> {
  color_type = [ColorType.gray, :gray_alpha, :rgb, :rgb_alpha][shape.channels - 1]
  header = concat([
    u32(shape.width).be_bytes(),
    u32(shape.height).be_bytes(),
    [8, color_type.number, 0, 0, 0],
  ])

  var out = concat([signature, chunk("IHDR", header)])
  for color in details.color_chunks { out.append(chunk(color.kind.tag, color.body)) }
  if details.scale is some(scale) {
    unit = u8(Int(scale.is_metric))
    out.append(chunk("pHYs", concat([scale.across.be_bytes(), scale.down.be_bytes(), [unit]])))
  }

  out + chunk("IDAT", deflate.stream_start)
}

pub fn chunk(tag: Str, contents: [u8]) -> List<u8> {
  var out = List<u8>()
  out.put_be32(u32(contents.size))
  out.extend(tag)
  out.extend(contents)
  out.put_be32(crc.crc32(0, out[4..]))
  out
}
