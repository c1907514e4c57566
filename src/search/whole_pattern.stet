// Chooses the repeat to make a length from.
//
// A swatch file has the repeat that saved the most bytes, if any did. That may be just the weave,
// with an overcheck left to the patches. A length has no patches, so it needs the whole pattern.
import parallel
import ../picture { Picture, Shape }
import ../repeat { Loom, Repeat }
import ./lattice { Lattice, candidates }
import ./misses { Misses }
import ./pyramid { Pyramid }
import ./rounding { to_repeat }
import ./search { likely_density, max_candidates, densities }
import ./tracking { follow }

// A fainter repeat than this isn't one that anybody would see.
const least_score = 0.3

// Differences are averaged over squares of this side, so that noise doesn't hide a missing line.
const square = 4

// A square that's missed by this many levels is simply wrong, and a larger miss counts for no more.
const plain_miss = F32(24)

// Returns none if no repeat accounts for the picture's pattern.
pub fn whole_pattern(picture: Picture, stored: Repeat?) -> Repeat? {
  (pyramid, shape) = (Pyramid.of(picture), picture.shape)
  repeat = try fullest(pyramid, stored)
  (across, down) = try repeat.layout.directions(repeat.tile.shape.width, repeat.tile.shape.height)
  drawn = Picture { shape, samples: Loom.new(repeat, shape).rows(0, shape.height) }
  misses = Misses.of(pyramid, Pyramid.of(drawn), Lattice { across, down }, true)
  if misses.is_whole { repeat } else { none }
}

fn fullest(pyramid: Pyramid, stored: Repeat?) -> Repeat? {
  picture = pyramid.level(0)
  least_area = if stored is some(repeat) { 1.5 * area(repeat) } else { 0.0 }
  larger = candidates(pyramid).filter(found => {
    found.score >= least_score and found.lattice.area() > least_area
  })

  var repeats = parallel
    .map(larger.first_items(max_candidates), candidate => {
      rough = follow(pyramid, candidate)
      fit = rough.agreed(picture, densities[likely_density(picture, rough)], by_pixel: true)
      to_repeat(fit.tile, fit.field, 32, 64)
    })
    .filter_map(found => found)

  if stored is some(repeat) { repeats.push(repeat) }
  repeats.sort_by(area)
  if repeats.size <= 1 { return repeats.pop() }
  misses = repeats.map(repeat => square_misses(picture, repeat))
  var best = 0
  for at in 1..repeats.size {
    if is_fuller(misses[at], misses[best]) { best = at }
  }

  repeats[best]
}

fn area(repeat: Repeat) -> F64 {
  (across, down) =
    repeat.layout.directions(repeat.tile.shape.width, repeat.tile.shape.height) else return 0.0
  Lattice { across, down }.area()
}

// Whether a larger repeat mends much of what a smaller one misses, and spoils little. One that has
// only taken in a flaw, a label or a margin spoils the same spot in all its other repeats.
fn is_fuller(larger: [F32], smaller: [F32]) -> Bool {
  var missed = 0.0, mended = 0.0, spoiled = 0.0
  for at, miss in smaller {
    (before, after) = (F64(min(miss, plain_miss)), F64(min(larger[at], plain_miss)))
    if min(before, after) == F64(plain_miss) { continue }
    missed += before * before + 0.25
    mended += max(before * before - after * after, 0.0)
    spoiled += max(after * after - before * before, 0.0)
  }

  mended > 0.2 * missed and spoiled < 0.2 * mended
}

// For each square, how far the repeat's mean is from the picture's in the worst channel.
fn square_misses(picture: Picture, repeat: Repeat) -> List<F32> {
  Shape { width, height, channels } = picture.shape
  loom = Loom.new(repeat, picture.shape)
  parallel
    .filled_by(height / square, strip => {
      (top, bottom) = (strip * square, (strip + 1) * square)
      (scanned, drawn) = (picture.rows(top, bottom), loom.rows(top, bottom))
      List.filled_by(width / square, column => {
        var worst = 0
        for channel in 0..channels {
          var total = 0
          for pixel in 0..square * square {
            at = (pixel / square * width + column * square + pixel % square) * channels + channel
            total += Int(scanned[at]) - Int(drawn[at])
          }

          worst = max(worst, total.abs())
        }

        F32(worst) / F32(square * square)
      })
    })
    .flat_map(strip => strip)
}
