// Chooses the repeat that's likely to give the smallest file, and how finely to store it.
import parallel
import ../blocks { block_side }
import ../coded_repeat { CodedRepeat }
import ../grid { Spacing }
import ../limit { Limit }
import ../picture { Picture, Shape }
import ../repeat { Loom }
import ./lattice { candidates }
import ./pyramid { Pyramid }
import ./rounding { to_repeat }
import ./tracking { Fit, follow }

// Following a candidate takes time, and the least clear ones seldom win.
const max_candidates = 6

// Past this many repeats, the noise that's left in the tile costs about 1% of the patches' bytes.
const averaged_repeats = 48

// The patches' size is estimated from about this many pixels.
const estimate_pixels = 400_000

// How finely the parts of a repeat are stored.
data Fineness { tile_limit: Limit, warp_spacing: Spacing = 32, shading_spacing: Spacing = 64 }

// A repeat, and the estimated size of a file that uses it.
data Offer { repeat: CodedRepeat, bytes: Int }

// Returns none if nothing in the picture repeats.
pub fn best_repeat(picture: Picture, limit: Limit) -> CodedRepeat? {
  pyramid = Pyramid.of(picture)
  fineness = Fineness { tile_limit: limit / 4 }
  tried = parallel.map(candidates(pyramid).first_items(max_candidates), candidate => {
    fit = follow(pyramid, candidate)
    (offer(picture, fit, fineness, limit)?.bytes, fit)
  })

  best = try tried.filter(((bytes, _)) => bytes is not none).min_by(((bytes, _)) => bytes else 0)
  refined(picture, best.1, fineness, limit)?.repeat
}

fn refined(picture: Picture, rough: Fit, first_fineness: Fineness, limit: Limit) -> Offer? {
  // A tile with more pixels than the scan interpolates better, and there may be enough repeats to
  // pay.
  repeats = F64(picture.shape.width * picture.shape.height) / rough.tile.lattice.area()
  densities =
    [1.0, 1.5, 2.0, 3.0].filter(density => density == 1.0 or repeats >= 16.0 * density * density)
  fits = parallel.map(densities, density => sharpened(picture, rough, density))
  offers = parallel.map(fits, fit => offer(picture, fit, first_fineness, limit))
  chosen = try offers.find_min_by(found => found?.bytes else Int.max_value())
  var best = try offers[chosen], fineness = first_fineness
  for part in Part.all {
    choices = part.choices(fineness, limit)
    for at, found in parallel.map(choices, choice => offer(picture, fits[chosen], choice, limit)) {
      if found is some(better) and better.bytes < best.bytes {
        (best, fineness) = (better, choices[at])
      }
    }
  }

  best
}

fn sharpened(picture: Picture, rough: Fit, density: F64) -> Fit {
  var fit = Fit { ..rough, tile: rough.tile.resampled(density) }
  fit.average(picture, averaged_repeats, 2.5)
  fit.average(picture, averaged_repeats, 1.0)
  fit.adjust(picture)
  fit.average(picture, averaged_repeats, 1.3)
  fit
}

type Part = tile | warp | shading

// The other ways to store one part.
fn Part.choices(self, now: Fineness, limit: Limit) -> List<Fineness> {
  all = match self {
    :tile => [0, limit / 8, limit / 2].map(tile_limit => Fineness { ..now, tile_limit })
    :warp => [64, 128, 1024].map(warp_spacing => Fineness { ..now, warp_spacing })
    :shading => [128, 256, 1024].map(shading_spacing => Fineness { ..now, shading_spacing })
  }

  all.filter(choice => choice != now)
}

fn offer(picture: Picture, fit: Fit, fineness: Fineness, limit: Limit) -> Offer? {
  exact = try to_repeat(fit.tile, fit.field, fineness.warp_spacing, fineness.shading_spacing)
  repeat = CodedRepeat.of(exact, fineness.tile_limit)
  stored = repeat.tile_bytes() + repeat.warp.coded.size + repeat.shading.coded.size
  bytes = stored
    + estimate_patches(picture, Loom.new(repeat.as_restored(picture.shape), picture.shape), limit)
  Offer { repeat, bytes }
}

// Codes strips from all down the picture, and scales their size up to the whole.
fn estimate_patches(picture: Picture, loom: Loom, limit: Limit) -> Int {
  shape = picture.shape
  all_strips = shape.height.ceil_div(block_side)
  count = min(max(estimate_pixels / (block_side * shape.width), 8), all_strips)
  var scanned = List<u8>(), expected = List<u8>()
  for strip in 0..count {
    top = (2 * strip + 1) * all_strips / (2 * count) * block_side
    bottom = min(top + block_side, shape.height)
    scanned.extend(picture.rows(top, bottom))
    expected.append(loom.rows(top, bottom))
  }

  rows = scanned.size / shape.row_size()
  blocks.encode(Shape { ..shape, height: rows }, scanned, expected, limit).size * shape.height
    / rows
}
