// Chooses the repeat that's likely to give the smallest file, and how finely to store it.
import parallel
import ../blocks
import ../coded_repeat { CodedRepeat }
import ../grid { Spacing }
import ../headers { block_side }
import ../limit { Limit, Limits }
import ../picture { Picture, Shape }
import ../repeat { Loom }
import ./lattice { Lattice, candidates }
import ./pixel_grid { exact_fit }
import ./pyramid { Pyramid }
import ./rounding { to_repeat }
import ./tracking { Fit, follow }

// Following a candidate takes time, and the least clear ones seldom win.
pub const max_candidates = 6

// The patches' size is estimated from about this many pixels.
const estimate_pixels = 400_000

// How many of the tile's pixels there may be for each of the scan's, along each side. More of them
// interpolate better, but only enough repeats can pay for them.
pub const densities = [0.5, 0.7, 1.0, 1.5, 2.0, 3.0]

// How finely the parts of a repeat are stored.
data Fineness { tile_limit: Limit, warp_spacing: Spacing = 32, shading_spacing: Spacing = 64 }

// A repeat, and the estimated size of a file that uses it.
data Offer { repeat: CodedRepeat, bytes: Int }

// A fit at one of the `densities`, and what it offers.
data Trial { fit: Fit, density: Int, offer: Offer }

// Returns none if nothing in the picture repeats.
pub fn best_repeat(picture: Picture, limit: Limit) -> CodedRepeat? {
  pyramid = Pyramid.of(picture)
  trials = parallel.map(candidates(pyramid).first_items(max_candidates), candidate => {
    rough = follow(pyramid, candidate)
    trial(picture, rough, likely_density(picture, rough), limit)
  })

  winner = try trials.filter_map(found => found).min_by(found => found.offer.bytes)
  followed = best_fineness(picture, best_density(picture, winner, limit), limit)
  if exact_offer(picture, followed.repeat, limit) is some(exact) and exact.bytes < followed.bytes {
    return exact.repeat
  }

  followed.repeat
}

fn exact_offer(picture: Picture, followed: CodedRepeat, limit: Limit) -> Offer? {
  (across, down) = try followed.directions()
  fit = try exact_fit(picture, Lattice { across, down })

  // With no noise in the cloth, any error in the tile that's within the limit is free.
  offer(
    picture,
    fit,
    Fineness { tile_limit: limit, warp_spacing: 4096, shading_spacing: 4096 },
    limit,
  )
}

fn samples_per_tile_pixel(picture: Picture, fit: Fit, density: F64) -> F64 {
  F64(picture.shape.width * picture.shape.height) / (fit.tile.lattice.area() * density * density)
}

// Returns a place in `densities`.
pub fn likely_density(picture: Picture, fit: Fit) -> Int {
  densities.count(
    density => density <= 1.0 or samples_per_tile_pixel(picture, fit, density) >= 48.0
  ) - 1
}

// An error in the tile is paid for again in every repeat.
fn first_fineness(picture: Picture, fit: Fit, limit: Limit) -> Fineness {
  Fineness {
    tile_limit: limit / if samples_per_tile_pixel(picture, fit, 1.0) >= 100.0 { 8 } else { 4 },
  }
}

fn trial(picture: Picture, rough: Fit, density: Int, limit: Limit) -> Trial? {
  fit = rough.finished(picture, densities[density])
  Trial { fit, density, offer: try offer(picture, fit, first_fineness(picture, fit, limit), limit) }
}

// Tries denser tiles for as long as that helps, or else sparser ones.
fn best_density(picture: Picture, first: Trial, limit: Limit) -> Trial {
  var best = copy first
  for step in [1, -1] {
    while densities.get(best.density + step) is some(density) {
      if step > 0 and samples_per_tile_pixel(picture, best.fit, density) < 20.0 { break }
      next = trial(picture, best.fit, best.density + step, limit) else break
      if next.offer.bytes >= best.offer.bytes { break }
      best = next
    }

    if best.density != first.density { break }
  }

  best
}

// Tries the choices for each part in turn, and keeps any that helps.
fn best_fineness(picture: Picture, first: Trial, limit: Limit) -> Offer {
  var best = copy first.offer, fineness = first_fineness(picture, first.fit, limit)
  for part in Part.all {
    choices = part.choices(fineness, limit)
    for at, found in parallel.map(choices, choice => offer(picture, first.fit, choice, limit)) {
      if found is some(better) and better.bytes < best.bytes {
        (best, fineness) = (better, choices[at])
      }
    }
  }

  best
}

type Part = tile | warp | shading

// The other ways to store one part.
fn Part.choices(self, now: Fineness, limit: Limit) -> List<Fineness> {
  all = match self {
    :tile => [0, limit / 8, limit / 4, limit / 2].map(tile_limit => Fineness { ..now, tile_limit })
    :warp => [64, 128, 1024].map(warp_spacing => Fineness { ..now, warp_spacing })
    :shading => [128, 256, 1024].map(shading_spacing => Fineness { ..now, shading_spacing })
  }

  var others = all.filter(choice => choice != now)
  others.dedup()
  others
}

fn offer(picture: Picture, fit: Fit, fineness: Fineness, limit: Limit) -> Offer? {
  exact = try to_repeat(fit.tile, fit.field, fineness.warp_spacing, fineness.shading_spacing)
  repeat = CodedRepeat.of(exact, fineness.tile_limit)
  stored = repeat.tile_bytes() + repeat.warp.coded.size + repeat.shading.coded.size
  bytes = stored
    + estimate_patches(picture, Loom.new(repeat.as_restored(picture.shape), picture.shape), limit)
  Offer { repeat, bytes }
}

// Codes strips from all down the picture, and scales their size up to the whole.
fn estimate_patches(picture: Picture, loom: Loom, limit: Limit) -> Int {
  shape = picture.shape
  all_strips = shape.height.ceil_div(block_side)
  count = min(max(estimate_pixels / (block_side * shape.width), 8), all_strips)
  var scanned = List<u8>(), expected = List<u8>()
  for strip in 0..count {
    top = (2 * strip + 1) * all_strips / (2 * count) * block_side
    bottom = min(top + block_side, shape.height)
    scanned.extend(picture.rows(top, bottom))
    expected.append(loom.rows(top, bottom))
  }

  rows = scanned.size / shape.row_size()
  strips =
    blocks.encode(Shape { ..shape, height: rows }, scanned, expected, Limits(limit, shape.channels))
  strips.size * shape.height / rows
}
