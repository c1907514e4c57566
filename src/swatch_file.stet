// The layout of a swatch file: a signature, the contents in Stet's binary format, and their CRC-32.
//
// Any close-ups, and then any name, come between the contents and the CRC, which covers them too.
// So a file without them is as it always was, and an older release refuses what's newer than it for
// the bytes that it has left over.
import bytes { Bytes }
import crc
import ./coded_repeat { CodedRepeat }
import ./damage { Damage }
import ./limit { Limit, Limits, StoredLimits }
import ./name { Name }
import ./picture { Area, Details, Shape }

const signature = "SWATCH"

// One coded picture: the whole swatch, or the piece of it that's in a close-up.
pub data Contents {
  shape: Shape,
  details: Details,
  limit: StoredLimits,
  repeat: CodedRepeat?,  // This is none for direct block coding.
  bands: List<List<u8>>,
}

pub Contents is Bytes { is_saved = true }

pub fn Contents.color_limit(self) -> Limit { Limits.from_stored(@limit).color }

pub fn Contents.byte_count(self) -> Size { bytes.encode(self).size }

pub const max_close_ups = 8

// The piece is the area, coded alone. There's none if the whole swatch is sharp enough.
pub data CodedCloseUp { area: Area, piece: Contents? }

fn CodedCloseUp.fits(self, whole: Shape) -> Bool {
  if not @area.is_inside(whole) { return false }
  piece = @piece else return true
  piece.shape == @area.shape_in(whole)
}

// A name always follows one of these, which is the only time that it may be empty.
data Appendix { close_ups: List<CodedCloseUp> } where close_ups.size <= max_close_ups

Appendix is Bytes { is_saved = true }

pub data Stored { whole: Contents, close_ups: List<CodedCloseUp> = [], name: Name? = none }
  where close_ups.size <= max_close_ups, close_ups.all(close_up => close_up.fits(whole.shape))

// The limit that a close-up's pixels meet.
pub fn Stored.limit_of(self, close_up: CodedCloseUp) -> Limit {
  close_up.piece?.color_limit() else @whole.color_limit()
}

pub fn pack(stored: Stored) -> List<u8> {
  claim never panics
  claim unpack(result) == stored
  claim result.size
    == signature.size
      + stored.whole.byte_count()
      + ending_of(stored.close_ups, stored.name).size
      + 4

  body = bytes.encode(stored.whole) + ending_of(stored.close_ups, stored.name)
  file = concat([signature, body, crc.crc32(0, body).le_bytes()])
  prove file[signature.size..file.size - 4] == body
  file
}

fn ending_of(close_ups: [CodedCloseUp], name: Name?) -> List<u8> {
  require close_ups.size <= max_close_ups

  if close_ups.is_empty() and name is none { return [] }
  appendix = bytes.encode(Appendix { close_ups: copy close_ups })
  if name is some(given) { appendix + bytes.encode(given) } else { appendix }
}

pub proof fn name_adds_bytes(stored: Stored, name: Name?) {
  claim pack(Stored { ..stored, name }).size >= pack(Stored { ..stored, name: none }).size
}

pub fn unpack(file: [u8]) -> Stored fails Damage {
  claim never panics
  claim terminates

  rest = file.strip_prefix(signature) else fail Damage.not_a_swatch
  if rest.size < 4 { fail Damage.bad_checksum }
  body = rest[..rest.size - 4]
  if rest.load_le32(body.size) != crc.crc32(0, body) { fail Damage.bad_checksum }
  var at = 0
  whole = bytes.try_decode_at<Contents>(body, edit at) else fail Damage.malformed
  if at == body.size { return Stored { whole } }
  Appendix { close_ups } = bytes.try_decode_at<Appendix>(body, edit at) else fail Damage.malformed
  if not close_ups.all(close_up => close_up.fits(whole.shape)) { fail Damage.malformed }
  if at == body.size and not close_ups.is_empty() { return Stored { whole, close_ups } }
  left_over = body.slice(at, body.size) else fail Damage.malformed
  name = bytes.try_decode<Name>(left_over) else fail Damage.malformed
  Stored { whole, close_ups, name }
}

// Changing any one byte of a good file gets it refused.
pub proof fn damage_is_refused(file: [u8], damaged: [u8], at: Int, byte: u8) {
  require 0 <= at < file.size, byte != file[at], damaged == file.with_item_at(at, byte)
  claim if unpack(file) succeeds { unpack(damaged) fails _ }

  (start, end) = (signature.size, file.size - 4)
  if start <= at < end {
    crc.crc32_shows_change(0, file[start..end], at - start, byte)
  }
}

// The largest is enough for any picture and its tile.
pub type Megapixels = Int where 1 <= it <= 2_200_000

// This is enough for A2 at 600 dpi, or A4 at 1200.
pub const usual_megapixels = 150

pub data TooLarge { megapixels: Int }

// Plain cloth takes almost no bytes, so even a well-formed file of a few kilobytes can stand for
// more pixels than any machine has room for. This counts the picture's and the largest tile's,
// since only one tile is held at a time.
pub fn Stored.refuse_over(self, allowed: Megapixels) {
  claim fails == (@whole.shape.width * @whole.shape.height + @tile_pixels() > allowed * 1_000_000)
  claim fails == (allowed < @megapixels())
  claim if succeeds {
    @whole.is_at_most(allowed) and every close_up in @close_ups {
      if close_up.piece is some(piece) { piece.is_at_most(allowed) }
    }
  }

  megapixels = @megapixels()
  if megapixels > allowed { fail TooLarge { megapixels } }
}

pub spec fn Contents.is_at_most(self, allowed: Megapixels) -> Bool {
  @shape.width * @shape.height + @tile_pixels() <= allowed * 1_000_000
}

// The least that has to be allowed for the file to be let in.
pub fn Stored.megapixels(self) -> Megapixels {
  (@whole.shape.pixel_count() + @tile_pixels()).ceil_div(1_000_000)
}

fn Stored.tile_pixels(self) -> Size {
  claim @whole.tile_pixels() <= result <= 1 << 40
  claim every close_up in @close_ups {
    if close_up.piece is some(piece) { piece.tile_pixels() <= result }
  }

  var most = @whole.tile_pixels()
  for close_up in @close_ups {
    if close_up.piece is some(piece) { most = max(most, piece.tile_pixels()) }
  }

  most
}

fn Contents.tile_pixels(self) -> Size {
  if @repeat is some(repeat) { repeat.tile_width * repeat.tile_height } else { 0 }
}
