// Turns a scan into a swatch file, and back.
import ./bands
import ./coded_repeat { CodedRepeat }
import ./limit { Limit, Limits, is_within, meets_limits }
import ./page { limits_hold_on_any_page, looks_within }
import ./picture { Picture, Scan }
import ./repeat { Loom }
import ./search/search { best_repeat }
import ./swatch_file { Contents, Stored, pack, unpack }

pub fn encode(scan: Scan, limit: Limit) -> List<u8> {
  // The search for a small file can't spoil the result, whatever repeat it finds.
  claim restores(result, scan, limit)

  // Whatever page it's shown on, no pixel looks further from the scan's than the limit.
  claim restore(result) returns restored and looks_within(restored.picture, scan.picture, limit)

  // The file is the directly coded one, unless it's smaller than that.
  claim result == file_with(scan, none, limit) or result.size < file_with(scan, none, limit).size

  // So a file that's fitted to a size is one that this makes.
  claim result == file_at(scan, limit)

  file = file_at(scan, limit)
  check(file, scan, limit)
  proof limits_hold_on_any_page(scan.picture, limit)
  file
}

// At this limit, which is the worst that was accepted, the file has this many bytes.
pub data DoesNotFit { limit: Limit, bytes: Size }

// Chooses a limit by halving the range. Files don't always shrink as the limit rises, so this
// needn't be the lowest that fits.
pub fn encode_to_fit(scan: Scan, worst: Limit, max_bytes: Size) -> List<u8> fails DoesNotFit {
  // It's the file that `encode` makes at a limit that fits, where the next lower one doesn't.
  claim if succeeds {
    result.size <= max_bytes and any limit in 0..=worst {
      result == file_at(scan, limit)
        and restores(result, scan, limit)
        and (limit == 0 or file_at(scan, limit - 1).size > max_bytes)
    }
  }

  // It only refuses if the file at the worst limit is too large, and then it says how large.
  claim if fails DoesNotFit { limit, bytes } {
    limit == worst and bytes == file_at(scan, worst).size and bytes > max_bytes
  }

  // The file just below `low` is too large, and the one at `high` fits, once they've been tried.
  var low = 0, too_many: Size = 0, high = worst + 1, fitting = List<u8>()
  while low < high {
    limit = (low + high) / 2
    file = file_at(scan, limit)
    if file.size <= max_bytes {
      (high, fitting) = (limit, file)
    } else {
      (low, too_many) = (limit + 1, file.size)
    }
  }

  if high > worst { fail DoesNotFit { limit: worst, bytes: too_many } }
  check(fitting, scan, high)
  fitting
}

fn file_at(scan: Scan, limit: Limit) -> List<u8> {
  smaller_file(scan, best_repeat(scan.picture, limit), limit)
}

// This is proved to pass. It stays, since a fault in the machine would reach a customer unseen.
fn check(file: [u8], scan: Scan, limit: Limit) {
  proved require restores(file, scan, limit)

  if not restores(file, scan, limit) { panic("the coded swatch doesn't match the scan") }
}

pub fn restores(file: [u8], scan: Scan, limit: Limit) -> Bool {
  claim result == (is_faithful(restore(file), scan, limit) catch _ { false })

  restored = restore(file) catch _ { return false }
  is_faithful(restored, scan, limit)
}

fn is_faithful(restored: Scan, scan: Scan, limit: Limit) -> Bool {
  claim result
    == (restored.picture.shape == scan.picture.shape
      and restored.details == scan.details
      and meets_limits(
        restored.picture.samples,
        scan.picture.samples,
        scan.picture.shape.channels,
        Limits(limit, scan.picture.shape.channels),
      ))

  channels = scan.picture.shape.channels
  restored.picture.shape == scan.picture.shape
    and restored.details == scan.details
    and is_within(restored.picture.samples, scan.picture.samples, channels, Limits(limit, channels))
}

// Codes the scan in full both ways, and uses the repeat only if that saves bytes.
fn smaller_file(scan: Scan, repeat: CodedRepeat?, limit: Limit) -> List<u8> {
  // So `check` never fails.
  claim restores(result, scan, limit)

  direct = file_with(scan, none, limit)
  if repeat is none { return direct }
  patched = file_with(scan, repeat, limit)
  if patched.size < direct.size { patched } else { direct }
}

// Codes the scan against a repeat, or directly if there's none.
fn file_with(scan: Scan, coded: CodedRepeat?, limit: Limit) -> List<u8> {
  // Whatever the repeat is, the file restores to the scan. This doesn't rest on `check`.
  claim restore(result) returns restored and is_faithful(restored, scan, limit)

  shape = scan.picture.shape
  repeat = coded?.as_restored(shape)
  loom = if repeat is some(decoded) { some(Loom.new(decoded, shape)) } else { none }
  limits = Limits(limit, shape.channels)
  patches = bands.encode(scan.picture, loom, limits)
  whole = Contents {
    shape,
    details: scan.details,
    limit: limits.stored(),
    repeat: coded,
    bands: patches,
  }

  pack(Stored { whole })
}

pub fn restore(file: [u8]) -> Scan {
  // No file can crash it or hang it, however it was forged.
  claim never panics
  claim terminates

  stored = unpack(file)
  Scan { picture: with_close_ups(stored), details: stored.whole.details }
}

// The whole swatch, with its close-ups in place.
pub fn with_close_ups(stored: Stored) -> Picture {
  claim never panics
  claim terminates
  claim if succeeds { result.shape == stored.whole.shape }

  var picture = picture_of(stored.whole)
  for close_up in stored.close_ups {
    if close_up.piece is some(piece) { picture.paste(close_up.area, picture_of(piece)) }
  }

  picture
}

pub fn picture_of(contents: Contents) -> Picture {
  claim never panics
  claim terminates
  claim if succeeds { result.shape == contents.shape }

  repeat = contents.repeat?.decode(contents.shape)
  loom = if repeat is some(decoded) { some(Loom.new(decoded, contents.shape)) } else { none }
  bands.decode(contents.shape, contents.bands, loom, Limits.from_stored(contents.limit))
}
