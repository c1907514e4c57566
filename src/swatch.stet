// Turns a scan into a swatch file, and back.
import ./bands
import ./limit { Limit, is_within, meets_limit }
import ./picture { Scan }
import ./swatch_file { Contents, pack, unpack }

pub fn encode(scan: Scan, limit: Limit) -> List<u8> {
  // The search for a small file can't spoil the result, since every file is restored and compared
  // with the scan before it's returned.
  claim restores(result, scan, limit)

  file = direct_file(scan, limit)
  if not restores(file, scan, limit) { panic("the coded swatch doesn't match the scan") }
  file
}

fn restores(file: [u8], scan: Scan, limit: Limit) -> Bool {
  restored = restore(file) catch _ { return false }
  is_faithful(restored, scan, limit)
}

fn is_faithful(restored: Scan, scan: Scan, limit: Limit) -> Bool {
  claim result
    == (restored.picture.shape == scan.picture.shape
      and restored.details == scan.details
      and meets_limit(restored.picture.samples, scan.picture.samples, limit))

  restored.picture.shape == scan.picture.shape
    and restored.details == scan.details
    and is_within(restored.picture.samples, scan.picture.samples, limit)
}

fn direct_file(scan: Scan, limit: Limit) -> List<u8> {
  coded = bands.encode(scan.picture, none, limit)
  pack(Contents { shape: scan.picture.shape, details: scan.details, limit, bands: coded })
}

pub fn restore(file: [u8]) -> Scan {
  contents = unpack(file)
  picture = bands.decode(contents.shape, contents.bands, none, contents.limit)
  Scan { picture, details: contents.details }
}
