// What a customer sees of a picture on a page, which shows through wherever it isn't opaque.
import ./limit { Limit, Limits, meets_limits }
import ./picture { Picture }

// The alpha of the pixel that a sample is in. It's the last of two or four channels.
pub spec fn opacity(picture: Picture, at: Int) -> Int {
  require 0 <= at < picture.samples.size

  channels = picture.shape.channels
  if channels is 1 | 3 { 255 } else { picture.samples[at / channels * channels + channels - 1] }
}

// How a gray or color sample looks on a page of some level, in 255ths of a level.
spec fn seen(picture: Picture, at: Int, page: u8) -> Int {
  require 0 <= at < picture.samples.size

  opacity(picture, at) * picture.samples[at] + (255 - opacity(picture, at)) * page
}

// Whether every pixel is just as opaque as the scan's, and looks within the limit on any page.
pub spec fn looks_within(restored: Picture, scan: Picture, limit: Int) -> Bool {
  restored.shape == scan.shape and every at in 0..scan.samples.size {
    opacity(restored, at) == opacity(scan, at) and every page: u8 {
      (seen(restored, at, page) - seen(scan, at, page)).abs() <= 255 * limit
    }
  }
}

pub proof fn limits_hold_on_any_page(scan: Picture, limit: Limit) {
  claim every restored: Picture {
    channels = scan.shape.channels
    if restored.shape == scan.shape
        and meets_limits(restored.samples, scan.samples, channels, Limits(limit, channels)) {
      looks_within(restored, scan, limit)
    }
  } by {
    cases scan.shape.channels
  }
}
