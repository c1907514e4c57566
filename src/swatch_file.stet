// The layout of a swatch file: a signature, the contents in Stet's binary format, and their CRC-32.
import bytes { Bytes }
import crc
import ./coded_repeat { CodedRepeat }
import ./damage { Damage }
import ./limit { StoredLimits }
import ./picture { Details, Shape }

const signature = "SWATCH"

pub data Contents {
  shape: Shape,
  details: Details,
  limit: StoredLimits,
  repeat: CodedRepeat?,  // This is none for direct block coding.
  bands: List<List<u8>>,
}

pub Contents is Bytes { is_saved = true }

pub fn pack(contents: Contents) -> List<u8> {
  claim never panics
  claim unpack(result) == contents

  body = bytes.encode(contents)
  file = concat([signature, body, crc.crc32(0, body).le_bytes()])
  prove file[signature.size..file.size - 4] == body
  file
}

pub fn unpack(file: [u8]) -> Contents fails Damage {
  claim never panics
  claim terminates

  rest = file.strip_prefix(signature) else fail Damage.not_a_swatch
  if rest.size < 4 { fail Damage.bad_checksum }
  body = rest[..rest.size - 4]
  if rest.load_le32(body.size) != crc.crc32(0, body) { fail Damage.bad_checksum }
  bytes.try_decode<Contents>(body) else fail Damage.malformed
}

// Changing any one byte of a good file gets it refused.
pub proof fn damage_is_refused(file: [u8], damaged: [u8], at: Int, byte: u8) {
  require 0 <= at < file.size, byte != file[at], damaged == file.with_item_at(at, byte)
  claim if unpack(file) succeeds { unpack(damaged) fails _ }

  (start, end) = (signature.size, file.size - 4)
  if start <= at < end {
    crc.crc32_shows_change(0, file[start..end], at - start, byte)
  }
}

// The largest is enough for any picture and its tile.
pub type Megapixels = Int where 1 <= it <= 2_200_000

// This is enough for A2 at 600 dpi, or A4 at 1200.
pub const usual_megapixels = 150

pub data TooLarge { megapixels: Int }

// Plain cloth takes almost no bytes, so even a well-formed file of a few kilobytes can stand for
// more pixels than any machine has room for. This counts the picture's and the tile's.
pub fn Contents.refuse_over(self, allowed: Megapixels) {
  claim fails == (@shape.width * @shape.height + @tile_pixels() > allowed * 1_000_000)
  claim fails == (allowed < @megapixels())

  megapixels = @megapixels()
  if megapixels > allowed { fail TooLarge { megapixels } }
}

// The least that has to be allowed for the file to be let in.
pub fn Contents.megapixels(self) -> Megapixels {
  (@shape.pixel_count() + @tile_pixels()).ceil_div(1_000_000)
}

fn Contents.tile_pixels(self) -> Size {
  if @repeat is some(repeat) { repeat.tile_width * repeat.tile_height } else { 0 }
}

test "contents read back exactly" (contents: Contents) { expect unpack(pack(contents)) == contents }

test "a file that's changed or cut short is refused" (contents: Contents, position: u16, flip: u8) {
  var file = pack(contents)
  at = Int(position) % file.size
  expect unpack(file[..at]) fails _
  file[at] ^= max(flip, 1)
  expect unpack(file) fails _
}
