import codec
import crc

fn from_hex(text: Str) -> List<u8> { codec.from_hex(text) else panic("the sample isn't hex") }

// zlib itself made these samples, one for each kind of block.
const stored = "7801010500faff7477696c6c06a4022d"
const fixed = "78da2b4f2c2a5048cc4b51284f4d2bd15128c7e40200d4be0c19"

const dynamic = "78da6d8ed111c03008426745f6dfa114b4adbd1005cefc3c6054122537c75856e78426d9cdc5"
  + "cfdd451ffccfbb6d74dcc9b2b06006072e8e586d9845c50350215c5faa44ef638dc50d33ba00"
  + "807e72c3"

expect inflate(from_hex(stored), 5) == "twill".bytes
expect inflate(from_hex(fixed), 34) == "warp and weft, warp and weft, warp".bytes
expect inflate(from_hex(dynamic), 300) == List.filled_by(300, i => u8(97 + i * i / 97 % 3))

test "a stream of the wrong size is refused" {
  expect inflate(from_hex(dynamic), each(0, 299, 301, 1 << 50)) fails Corrupt {}
}

test "a stream that's cut short is refused" {
  stream = from_hex(dynamic)
  for size in 0..stream.size { expect inflate(stream[..size], 300) fails Corrupt {} }
}

test "a changed byte never gives data with another checksum" (position: u8, byte: u8) {
  (sample, size) = each((stored, 5), (fixed, 34), (dynamic, 300))
  var stream = from_hex(sample)
  expected = inflate(stream, size)
  stream[Int(position) % stream.size] = byte
  expect Adler.of(inflate(stream, size) catch _ { return }) == Adler.of(expected)
}

// Adler-32 is weak on short data. In a PNG, the chunk's CRC-32 catches such a change.
test "a change that keeps the checksum gives what zlib gives" {
  var stream = from_hex(dynamic)
  stream[62] = 86
  expect crc.crc32(0, inflate(stream, 300)) == 0xc5dd539d
}
