// Turns a scan into a swatch file, and back.
part proofs/swatch

import ./bands
import ./close_up {
  CloseUps, all_of, is_piece_of, is_sharp, meets_limit, meets_limit_in, pieces_meet_limit,
  rows_add_up,
}
import ./coded_repeat { CodedRepeat }
import ./limit { Limit, Limits, is_within, meets_limits }
import ./name { Name }
import ./page { limits_hold_on_any_page, looks_within }
import ./picture { Area, Details, Picture, Scan }
import ./repeat { Loom }
import ./search/search { best_repeat }
import ./swatch_file { CodedCloseUp, Contents, Stored, name_adds_bytes, pack, unpack }

pub fn encode(
  scan: Scan,
  limit: Limit,
  close_ups: CloseUps = CloseUps {},
  name: Name? = none,
) -> List<u8> {
  require close_ups.are_inside(scan.picture.shape)

  // The search for a small file can't spoil the result, whatever repeat it finds.
  claim restores(result, scan, limit, close_ups) and records(result, limit, close_ups, name)

  // Whatever page it's shown on, no pixel looks further from the scan's than the limit.
  claim restore(result) returns restored and looks_within(restored.picture, scan.picture, limit)

  // The file is the directly coded one, unless it's smaller than that. `coded` claims the same of
  // each close-up's piece.
  claim if unpack(result) returns stored {
    if pack(Stored { ..stored, whole: coded_with(scan, none, limit) }) returns direct {
      result == direct or result.size < direct.size
    }
  }

  // A name changes nothing else that the file holds.
  claim unpack(result) returns stored
    and stored == Stored { ..unnamed_at(scan, limit, close_ups), name }

  // So a file that's fitted to a size is one that this makes.
  claim result == file_at(scan, limit, close_ups, name)

  file = file_at(scan, limit, close_ups, name)
  check(file, scan, limit, close_ups)
  proof limits_hold_on_any_page(scan.picture, limit)
  file
}

// At this limit, which is the worst that was accepted, the file has this many bytes.
pub data DoesNotFit { limit: Limit, bytes: Size }

// A name mustn't change the cloth, so the limit is chosen without it. That's only raised if the
// name then makes the file too large.
pub fn encode_to_fit(
  scan: Scan,
  worst: Limit,
  max_bytes: Size,
  close_ups: CloseUps = CloseUps {},
  name: Name? = none,
) -> List<u8> fails DoesNotFit {
  require close_ups.are_inside(scan.picture.shape)

  // It's the file that `encode` makes at a limit that fits, where the next lower one doesn't.
  claim if succeeds {
    result.size <= max_bytes and any limit in 0..=worst {
      result == file_at(scan, limit, close_ups, name)
        and restores(result, scan, limit, close_ups)
        and records(result, limit, close_ups, name)
        and (limit == 0
          or if file_at(scan, limit - 1, close_ups, name) returns lower { lower.size > max_bytes })
    }
  }

  // If there's room for the name at the limit that's chosen without it, nothing else changes.
  claim if just_fitting(scan, 0, worst, max_bytes, close_ups, none) returns chosen
      and pack(Stored { ..chosen.1, name }) returns named
      and named.size <= max_bytes {
    succeeds and result == named
  }

  // It only refuses if the file at the worst limit is too large, and then it says how large.
  claim if fails DoesNotFit { limit, bytes } {
    limit == worst and bytes == file_at(scan, worst, close_ups, name).size and bytes > max_bytes
  }

  (unnamed_limit, unnamed) = just_fitting(scan, 0, worst, max_bytes, close_ups, none)
  proof name_adds_bytes(unnamed, name)
  var limit = unnamed_limit, file = pack(Stored { ..unnamed, name })
  prove file_at(scan, limit, close_ups, name) returns _
    and file_at(scan, limit, close_ups, name) == file

  // A file that's too large without the name is too large with it.
  prove if is_over(scan, limit, close_ups, none, max_bytes) { file.size > max_bytes }
  prove if limit > 0 and is_over(scan, limit - 1, close_ups, none, max_bytes) {
    if file_at(scan, limit - 1, close_ups, name) returns lower { lower.size > max_bytes }
  }

  // A name is so small that the next limit nearly always makes room for it, which saves a search.
  if file.size > max_bytes and limit < worst {
    limit += 1
    file = file_at(scan, limit, close_ups, name)
  }

  if file.size > max_bytes and limit < worst {
    (higher, looser) = just_fitting(scan, limit + 1, worst, max_bytes, close_ups, name)
    (limit, file) = (higher, pack(Stored { ..looser, name }))
    prove file_at(scan, limit, close_ups, name) returns _
      and file_at(scan, limit, close_ups, name) == file
  }

  prove if file.size <= max_bytes
      and limit > 0
      and file_at(scan, limit - 1, close_ups, name) returns lower {
    lower.size > max_bytes
  }

  if file.size > max_bytes { fail DoesNotFit { limit: worst, bytes: file.size } }
  check(file, scan, limit, close_ups)
  file
}

// Chooses a limit that leaves room for the name by halving the range, and ends at the worst if it
// finds none. Files don't always shrink as the limit rises, so this needn't be the lowest that
// fits.
fn just_fitting(
  scan: Scan,
  lowest: Limit,
  worst: Limit,
  max_bytes: Size,
  close_ups: CloseUps,
  name: Name?,
) -> (Limit, Stored) {
  require close_ups.are_inside(scan.picture.shape), lowest <= worst
  claim lowest <= result.0 <= worst
  claim unnamed_at(scan, result.0, close_ups) returns _
    and unnamed_at(scan, result.0, close_ups) == result.1
  claim if is_over(scan, result.0, close_ups, name, max_bytes) {
    result.0 == worst
  } else {
    file_at(scan, result.0, close_ups, name) returns _
      and (result.0 == lowest or is_over(scan, result.0 - 1, close_ups, name, max_bytes))
  }

  // The pieces are the same at every limit that needs them, so they're only coded once.
  sharp = coded_close_ups(scan.picture, worst, close_ups)

  var low = Int(lowest), high = worst + 1, fitting: Stored? = none
  while low < high {
    // The file just below `low` is too large, and the one at `high` fits, once they've been tried.
    invariant lowest <= low <= high <= worst + 1 and low <= worst
    invariant low == lowest or is_over(scan, low - 1, close_ups, name, max_bytes)
    invariant high > worst
      or (unnamed_at(scan, high, close_ups) returns _
        and fitting == unnamed_at(scan, high, close_ups)
        and file_at(scan, high, close_ups, name) returns _
        and file_at(scan, high, close_ups, name).size <= max_bytes)

    limit = (low + high) / 2
    needed = if close_ups.limit < limit {
      sharp
    } else {
      coded_close_ups(scan.picture, limit, close_ups)
    }

    tried = Stored { whole: coded(scan, limit), close_ups: needed }
    prove coded_close_ups(scan.picture, limit, close_ups) returns _
    prove tried.close_ups == coded_close_ups(scan.picture, limit, close_ups)
    prove unnamed_at(scan, limit, close_ups) returns _
    prove tried == unnamed_at(scan, limit, close_ups)
    prove file_at(scan, limit, close_ups, name) == pack(Stored { ..tried, name })
    if pack(Stored { ..tried, name }).size <= max_bytes {
      (high, fitting) = (limit, tried)
    } else if limit < worst {
      low = limit + 1
    } else {
      return (worst, tried)
    }
  }

  (high, fitting else panic("a search only ends here once a limit has fitted"))
}

fn file_at(scan: Scan, limit: Limit, close_ups: CloseUps, name: Name?) -> List<u8> {
  require close_ups.are_inside(scan.picture.shape)

  // So `check` never fails.
  claim restores(result, scan, limit, close_ups) and records(result, limit, close_ups, name)
  claim unpack(result) returns held and held.whole == coded(scan, limit)
  claim result == pack(Stored { ..unnamed_at(scan, limit, close_ups), name })

  stored = Stored { ..unnamed_at(scan, limit, close_ups), name }
  proof close_ups_restore(stored, scan.picture, limit, close_ups)
  pack(stored)
}

fn unnamed_at(scan: Scan, limit: Limit, close_ups: CloseUps) -> Stored {
  require close_ups.are_inside(scan.picture.shape)

  Stored { whole: coded(scan, limit), close_ups: coded_close_ups(scan.picture, limit, close_ups) }
}

// This is proved to pass. It stays, since a fault in the machine would reach a customer unseen.
fn check(file: [u8], scan: Scan, limit: Limit, close_ups: CloseUps) {
  if not restores(file, scan, limit, close_ups) { panic("the coded swatch doesn't match the scan") }
}

pub fn restores(file: [u8], scan: Scan, limit: Limit, close_ups: CloseUps = CloseUps {}) -> Bool {
  claim result
    == (restore(file) returns restored
      and is_faithful(restored, scan, limit)
      and every area in close_ups.areas {
        area.is_inside(scan.picture.shape)
          and meets_limit_in(restored.picture, scan.picture, area, min(close_ups.limit, limit))
      })

  restored = restore(file) catch _ { return false }
  is_faithful(restored, scan, limit) and close_ups.areas.all(area => {
    is_sharp(restored.picture, scan.picture, area, min(close_ups.limit, limit))
  })
}

// Whether the file has these limits and areas and this name, for its summary.
pub spec fn records(file: [u8], limit: Limit, close_ups: CloseUps, name: Name?) -> Bool {
  unpack(file) returns stored
    and stored.name == name
    and stored.whole.color_limit() == limit
    and stored.close_ups.size == close_ups.areas.size
    and every at, close_up in stored.close_ups {
      close_up.area == close_ups.areas[at]
        and stored.limit_of(close_up) == min(close_ups.limit, limit)
    }
}

fn is_faithful(restored: Scan, scan: Scan, limit: Limit) -> Bool {
  claim result
    == (restored.picture.shape == scan.picture.shape
      and restored.details == scan.details
      and meets_limits(
        restored.picture.samples,
        scan.picture.samples,
        scan.picture.shape.channels,
        Limits(limit, scan.picture.shape.channels),
      ))

  channels = scan.picture.shape.channels
  restored.picture.shape == scan.picture.shape
    and restored.details == scan.details
    and is_within(restored.picture.samples, scan.picture.samples, channels, Limits(limit, channels))
}

// `limit` is the whole swatch's. Nothing else about the whole changes a close-up's bytes, or the
// other way round, so each can choose by itself whether a repeat saves any.
fn coded_close_ups(picture: Picture, limit: Limit, close_ups: CloseUps) -> List<CodedCloseUp> {
  require close_ups.are_inside(picture.shape)
  claim are_coded(result, picture, limit, close_ups)

  if limit <= close_ups.limit {
    return close_ups.areas.map(area => CodedCloseUp { area, piece: none })
  }

  close_ups.areas.map(area => sharp_close_up(picture, area, close_ups.limit))
}

fn sharp_close_up(picture: Picture, area: Area, limit: Limit) -> CodedCloseUp {
  require area.is_inside(picture.shape)
  claim result.area == area and has_sharp_piece(result, picture, limit)

  alone = Scan { picture: picture.cropped(area), details: Details {} }
  piece = coded(alone, limit)
  proof pieces_meet_limit(picture, alone.picture, area, limit)
  CodedCloseUp { area, piece }
}

// Codes the scan in full both ways, and uses the repeat only if that saves bytes.
fn coded(scan: Scan, limit: Limit) -> Contents {
  claim is_coding_of(result, scan.picture, limit) and result.details == scan.details
  claim result == coded_with(scan, none, limit)
    or result.byte_count() < coded_with(scan, none, limit).byte_count()

  repeat = best_repeat(scan.picture, limit)
  direct = coded_with(scan, none, limit)
  if repeat is none { return direct }
  patched = coded_with(scan, repeat, limit)
  if patched.byte_count() < direct.byte_count() { patched } else { direct }
}

// Codes the scan against a repeat, or directly if there's none.
fn coded_with(scan: Scan, coded_repeat: CodedRepeat?, limit: Limit) -> Contents {
  // Whatever the repeat is, the contents restore to the scan. This doesn't rest on `check`.
  claim is_coding_of(result, scan.picture, limit) and result.details == scan.details

  shape = scan.picture.shape
  repeat = coded_repeat?.as_restored(shape)
  loom = if repeat is some(decoded) { some(Loom.new(decoded, shape)) } else { none }
  limits = Limits(limit, shape.channels)
  patches = bands.encode(scan.picture, loom, limits)
  Contents {
    shape,
    details: scan.details,
    limit: limits.stored(),
    repeat: coded_repeat,
    bands: patches,
  }
}

pub fn restore(file: [u8]) -> Scan {
  // No file can crash it or hang it, however it was forged.
  claim never panics
  claim terminates

  stored = unpack(file)
  Scan { picture: with_close_ups(stored), details: stored.whole.details }
}

// The whole swatch, with its close-ups in place.
pub fn with_close_ups(stored: Stored) -> Picture {
  claim never panics
  claim terminates
  claim if succeeds { result.shape == stored.whole.shape }

  // A piece leaves no pixel further from the scan than the piece's own limit, even over another.
  claim every scan: Picture {
    every sharp: Limit {
      if has_sharp_pieces(stored, scan, sharp) {
        succeeds and is_sharp_so_far(result, stored, stored.close_ups.size, scan, sharp)
      }
    }
  }

  var picture = picture_of(stored.whole)
  for at, close_up in stored.close_ups {
    invariant every scan: Picture {
      every sharp: Limit {
        if has_sharp_pieces(stored, scan, sharp) {
          is_sharp_so_far(picture, stored, at, scan, sharp)
        }
      }
    }

    if close_up.piece is some(piece) { picture.paste(close_up.area, picture_of(piece)) }
  }

  picture
}

pub fn picture_of(contents: Contents) -> Picture {
  claim never panics
  claim terminates
  claim if succeeds { result.shape == contents.shape }

  repeat = contents.repeat?.decode(contents.shape)
  loom = if repeat is some(decoded) { some(Loom.new(decoded, contents.shape)) } else { none }
  bands.decode(contents.shape, contents.bands, loom, Limits.from_stored(contents.limit))
}
