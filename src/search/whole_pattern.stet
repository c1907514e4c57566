// Chooses the repeat to make a length from.
//
// A swatch file has the repeat that saved the most bytes, if any did. That may be just the weave,
// with an overcheck left to the patches. A length has no patches, so it needs the whole pattern.
import parallel
import ../picture { Picture, Shape }
import ../repeat { Loom, Repeat }
import ./lattice { Lattice, candidates }
import ./pyramid { Pyramid }
import ./rounding { to_repeat }
import ./search { likely_density, max_candidates, densities }
import ./tracking { follow }

// A fainter repeat than this isn't one that anybody would see.
const least_score = 0.3

// Differences are averaged over squares of this side, so that noise doesn't hide a missing line.
const square = 4

// A square that every repeat misses by this many levels is a label or a margin.
const foreign = 24.0

// A larger repeat has to be this much closer to the picture to be preferred.
const margin = 1.25

// Returns none if nothing in the picture repeats.
pub fn whole_pattern(picture: Picture, stored: Repeat?) -> Repeat? {
  pyramid = Pyramid.of(picture)
  least_area = if stored is some(repeat) { 1.5 * area(repeat) } else { 0.0 }
  larger = candidates(pyramid).filter(found => {
    found.score >= least_score and found.lattice.area() > least_area
  })

  var repeats = parallel
    .map(larger.first_items(max_candidates), candidate => {
      rough = follow(pyramid, candidate)
      fit = rough.finished(picture, densities[likely_density(picture, rough)])
      to_repeat(fit.tile, fit.field, 32, 64)
    })
    .filter_map(found => found)

  if stored is some(repeat) { repeats.push(repeat) }
  repeats.sort_by(area)
  errors = errors_of(picture, repeats)
  least = try errors.min_by(error => error)
  repeats[try errors.find_where(error => error <= margin * least + 0.1)]
}

fn area(repeat: Repeat) -> F64 {
  (across, down) =
    repeat.layout.directions(repeat.tile.shape.width, repeat.tile.shape.height) else return 0.0
  Lattice { across, down }.area()
}

// Returns each repeat's mean squared difference from the cloth.
fn errors_of(picture: Picture, repeats: [Repeat]) -> List<F64> {
  misses = repeats.map(repeat => square_misses(picture, repeat))
  var totals = List.filled(repeats.size, 0.0), count = 0
  for at in 0..(misses.first()?.size else 0) {
    if misses.all(each_repeat => each_repeat[at] > foreign) { continue }
    count += 1
    for index, edit total in totals { total += F64(misses[index][at] * misses[index][at]) }
  }

  // A tile that's the mean of only a few repeats is closer to them than it would be to others.
  List.filled_by(repeats.size, index => {
    share = area(repeats[index]) / F64(picture.shape.width * picture.shape.height)
    totals[index] / F64(max(count, 1)) / max(1.0 - share, 0.1)
  })
}

// For each square, how far the repeat's mean is from the picture's in the worst channel.
fn square_misses(picture: Picture, repeat: Repeat) -> List<F32> {
  Shape { width, height, channels } = picture.shape
  loom = Loom.new(repeat, picture.shape)
  parallel
    .filled_by(height / square, strip => {
      (top, bottom) = (strip * square, (strip + 1) * square)
      (scanned, drawn) = (picture.rows(top, bottom), loom.rows(top, bottom))
      List.filled_by(width / square, column => {
        var worst = 0
        for channel in 0..channels {
          var total = 0
          for pixel in 0..square * square {
            at = (pixel / square * width + column * square + pixel % square) * channels + channel
            total += Int(scanned[at]) - Int(drawn[at])
          }

          worst = max(worst, total.abs())
        }

        F32(worst) / F32(square * square)
      })
    })
    .flat_map(strip => strip)
}
