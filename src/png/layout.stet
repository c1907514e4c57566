// Where a PNG file records its size and scale. The reader's and the writer's claims both use this.
import ../picture { Scale, Shape }

// Whether a file, or the start of one, has this width, height and scale.
pub spec fn records(file: [u8], shape: Shape, scale: Scale?) -> Bool {
  file.be32(16) is some(width)
    and file.be32(20) is some(height)
    and width == shape.width
    and height == shape.height
    and scale_in(file[8..], none) == scale
}

// Goes through whole chunks as far as IEND, and returns the last scale, or else `earlier`.
pub spec fn scale_in(chunks: [u8], earlier: Scale?) -> Scale? {
  decreases chunks.size

  size = chunks.be32(0) else return earlier
  if chunks.size < 12 + size or chunks[4..8] == "IEND".bytes { return earlier }
  scale_in(chunks[12 + size..], scale_after(chunks[4..8], chunks[8..8 + size], earlier))
}

pub spec fn scale_after(tag: [u8], contents: [u8], earlier: Scale?) -> Scale? {
  if tag != "pHYs".bytes or contents.size != 9 { return earlier }
  Scale { across: contents.load_be32(0), down: contents.load_be32(4), is_metric: contents[8] == 1 }
}

// Whether these bytes are a chunk, with any checksum.
pub spec fn is_chunk(bytes: [u8], tag: [u8], contents: [u8]) -> Bool {
  bytes.be32(0) is some(size)
    and size == contents.size
    and bytes.size == 12 + size
    and bytes[4..8] == tag
    and bytes[8..8 + size] == contents
}

// Whether these bytes are whole chunks, and none of them is IEND.
pub spec fn is_unended(chunks: [u8]) -> Bool {
  decreases chunks.size

  size = chunks.be32(0) else return chunks.is_empty()
  chunks.size >= 12 + size and chunks[4..8] != "IEND".bytes and is_unended(chunks[12 + size..])
}

pub proof fn one_more_chunk(chunks: [u8], next: [u8], tag: [u8], contents: [u8], earlier: Scale?) {
  require is_unended(chunks), is_chunk(next, tag, contents), tag != "IEND".bytes
  decreases chunks.size
  claim is_unended(chunks + next)
  claim scale_in(chunks + next, earlier) == scale_after(tag, contents, scale_in(chunks, earlier))

  if chunks.be32(0) is some(size) {
    one_more_chunk(
      chunks[12 + size..],
      next,
      tag,
      contents,
      scale_after(chunks[4..8], chunks[8..8 + size], earlier),
    )
  }
}
