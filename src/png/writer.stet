// Writes a PNG file a few bands at a time, so that a long picture never has to be in memory whole.
import crc
import parallel
import ../picture { Details, Scale, Shape }
import ./deflate
import ./filters { filter_band }
import ./layout { is_chunk, is_unended, one_more_chunk, records, scale_after, scale_in }
import ./reader { ColorType, signature }
import ./zlib { Adler }

const band_bytes = 1 << 20
const bands_at_once = 16

// `rows(top, bottom)` returns those rows' samples, and `add` receives the file in pieces.
pub fn write<E>(
  shape: Shape,
  details: Details,
  rows: pure fn(Int, Int) -> List<u8>,
  add: fn([u8]) fails E,
) {
  add(opening(shape, details))
  band_rows = band_bytes.ceil_div(shape.row_size())
  tops = List.filled_by(shape.height.ceil_div(band_rows), band => band * band_rows)
  var checksum = Adler {}
  for batch in tops.chunks(bands_at_once) {
    bands = parallel.map(batch, top => {
      count = min(band_rows, shape.height - top)
      filtered = filter_band(rows(top, top + count), count, shape.row_size(), shape.channels)
      (chunk("IDAT", deflate.compress_piece(filtered)), Adler.of(filtered))
    })

    for (band, band_checksum) in bands {
      add(band)
      checksum = checksum.then(band_checksum)
    }
  }

  add(chunk("IDAT", deflate.stream_end(checksum)) + chunk("IEND", []))
}

// Everything that comes before the first band.
fn opening(shape: Shape, details: Details) -> List<u8> {
  claim records(result, shape, details.scale)

  color_type = [ColorType.gray, :gray_alpha, :rgb, :rgb_alpha][shape.channels - 1]
  var header = List<u8>(), chunks = List<u8>()
  header.put_be32(u32(shape.width))
  header.put_be32(u32(shape.height))
  header.extend([8, color_type.number, 0, 0, 0])
  add_chunk(edit chunks, "IHDR", header)
  spec first = chunks
  for color in details.color_chunks {
    invariant is_unended(chunks) and scale_in(chunks, none) is none and first.is_prefix_of(chunks)

    add_chunk(edit chunks, color.kind.tag, color.body)
  }

  if details.scale is some(scale) { add_chunk(edit chunks, "pHYs", scale_bytes(scale)) }
  add_chunk(edit chunks, "IDAT", deflate.stream_start)
  file = concat([signature, chunks])
  prove file[8..] == chunks and file[16..29] == header
  file
}

fn scale_bytes(scale: Scale) -> List<u8> {
  claim scale_after("pHYs".bytes, result, none) == scale and result.size == 9

  var bytes = List<u8>()
  bytes.put_be32(scale.across)
  bytes.put_be32(scale.down)
  bytes.push(u8(Int(scale.is_metric)))
  bytes
}

fn add_chunk(edit chunks: List<u8>, tag: Str, contents: [u8]) {
  proved require is_unended(chunks), tag.size == 4, tag != "IEND"
  claim is_unended(chunks)
  claim (old chunks).is_prefix_of(chunks)
    and is_chunk(chunks[old chunks.size..], tag.bytes, contents)
  claim scale_in(chunks, none) == scale_after(tag.bytes, contents, scale_in(old chunks, none))

  next = chunk(tag, contents)
  proof one_more_chunk(chunks, next, tag.bytes, contents, none)
  chunks.append(next)
}

pub fn chunk(tag: Str, contents: [u8]) -> List<u8> {
  claim if tag.size == 4 { is_chunk(result, tag.bytes, contents) }

  var out = List<u8>()
  out.put_be32(u32(contents.size))
  out.extend(tag)
  out.extend(contents)
  out.put_be32(crc.crc32(0, out[4..]))
  out
}
