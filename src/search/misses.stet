// Compares cloth with a drawing of a repeat, to see whether that accounts for the cloth's pattern.
//
// It looks at several sizes, since a thin line shows best in a large copy and a faint band in a
// small one. It takes lightness and hue apart, since uneven yarn hardly changes the hue.
import ../picture { Picture, Shape }
import ./lattice { Lattice, repeats_to_outvote }
import ./marks { Marks }
import ./pyramid { Pyramid }

// Any detail that's too fine for a copy of this size is only the weave.
const most_pixels = 1_000_000

// Equal steps in tone look about equal. One is 1% of a bright level, and more of a dark one.
const tones = List.filled_by(256, level => F32(100.0 * F64(level + 64).ln()))

// The faintest differences in tone that are plain to see.
const faintest_lightness = F32(7)
const faintest_hue = F32(4.5)

// A miss stands out from uneven yarn if it's this many times the usual one.
const yarn_factor = F32(4.5)

// `is_whole` means that nothing plain is missed, except for a flaw and a label. `sizes` has every
// miss in one copy, where 1 is just plain. `leftover` is a picture of the misses at `first_level`,
// where a faint line is as bold as any other, and a label is blank.
pub data Misses { is_whole: Bool, sizes: List<F32>, leftover: Picture }

// The largest copy that's compared. Threads never line up exactly, so it's smaller than the
// picture.
pub fn first_level(pyramid: Pyramid) -> Int {
  var level = min(1, pyramid.size() - 1)
  while level < pyramid.size() - 1 and pyramid.level(level).shape.pixel_count() > most_pixels {
    level += 1
  }

  level
}

// `has_threads` says that the drawing follows the cloth thread by thread.
pub fn Misses.of(cloth: Pyramid, drawn: Pyramid, lattice: Lattice, has_threads: Bool) -> Misses {
  (first, last) = (first_level(cloth), cloth.size() - 1)
  (second, shape) = (min(first + 1, last), cloth.level(first).shape)
  excuses_threads = not has_threads and (second < last or lattice.is_broad())
  allows_flaw = lattice.fits(cloth.level(0).shape, repeats_to_outvote)

  // The mean of only two repeats is halfway to each of them, however they differ.
  strictness = if allows_flaw { F32(1) } else { 1.3 }
  var marks = Marks.new(shape), is_widely_missed = false, sizes = List<F32>()
  var leftover = List.filled(shape.sample_count(), u8(128))
  for aspect in 0..shape.channels {
    var finer: View? = none
    for level in first..=last {
      view = View.of(cloth.level(level), drawn.level(level), aspect, finer, strictness)
      if level == first { view.draw(edit leftover[aspect..]) }
      if level == second {
        sizes.extend(view.misses.map(miss => miss.abs() / view.faintest))
      }

      // The scanner's noise hides the hue of a single thread. Threads that weren't followed make
      // misses of any size in the first copy, and up to the whole contrast in the next.
      if level >= second or (aspect == 0 and not excuses_threads) {
        slack = if level == second and excuses_threads { F32(2) } else { 1.0 }
        marks.add(view.shape, view.plain_misses(roughest(level, last, lattice), slack))
      }

      if level == last and view.is_widely_missed() { is_widely_missed = true }
      finer = view
    }
  }

  for pixel in marks.label_pixels(shape) {
    leftover[pixel * shape.channels..][..shape.channels].fill(128)
  }

  Misses {
    is_whole: not is_widely_missed and marks.are_blemishes(allows_flaw),
    sizes,
    leftover: Picture { shape, samples: leftover },
  }
}

// One aspect of the comparison in one copy. A pixel's `slack` is the miss that a thread could make
// there by being a little out of place.
type View { shape: Shape, faintest: F32, usual: F32, misses: List<F32>, slack: List<F32> }

fn View.of(cloth: Picture, drawn: Picture, aspect: Int, finer: View?, strictness: F32) -> View {
  (seen, made) = (aspect_of(cloth, aspect), aspect_of(drawn, aspect))
  Shape { width, height, .. } = cloth.shape
  misses = List.filled_by(seen.size, at => strictness * (seen[at] - made[at]))
  var slack = List.filled(seen.size, F32.infinity())
  for y in 1..height - 1 {
    for x in 1..width - 1 {
      contrast = range_near(made, width, y * width + x)
      slack[y * width + x] = max(0.5 * contrast, finer?.halved_slack(x, y) else 0.0)
    }
  }

  faintest = if aspect == 0 { faintest_lightness } else { faintest_hue }
  View { shape: cloth.shape, faintest, usual: usual_size(misses), misses, slack }
}

// Aspect 0 is lightness, and each of the others is the difference between two channels.
fn aspect_of(picture: Picture, aspect: Int) -> List<F32> {
  channels = picture.shape.channels
  List.filled_by(picture.shape.pixel_count(), at => {
    pixel = picture.samples[at * channels..(at + 1) * channels]
    if aspect > 0 { return tones[pixel[aspect]] - tones[pixel[aspect - 1]] }
    var total = F32(0)
    for sample in pixel { total += tones[sample] }
    total / F32(channels)
  })
}

fn range_near(values: [F32], width: Int, at: Int) -> F32 {
  var low = values[at], high = values[at]
  for row in [at - width, at, at + width] {
    for value in values[row - 1..row + 2] { (low, high) = (min(low, value), max(high, value)) }
  }

  high - low
}

// A fine, bold check blurs to gray in the next copy, but its uneven threads still show there.
fn View.halved_slack(self, x: Int, y: Int) -> F32 {
  above = 2 * y * @shape.width + 2 * x
  below = above + @shape.width
  0.1 * (@slack[above] + @slack[above + 1] + @slack[below] + @slack[below + 1])
}

// The standard deviation, going by the upper quartile so that flaws don't count. The large prime
// spreads the samples out of step with any pattern.
fn usual_size(values: [F32]) -> F32 {
  count = min(values.size, 2001)
  sample = List.filled_by(count, at => values[at * 1_000_003 % values.size].abs())
  sample.sorted_by(size => size)[count * 3 / 4] / 1.15
}

// The most that uneven yarn can excuse at a level, in faintest differences. A pattern that's missed
// everywhere mustn't pass for that. But a weave that's far finer than the repeat may be, since it
// needn't be in step with the pattern.
fn roughest(level: Int, last: Int, lattice: Lattice) -> F32 {
  if level == last { return 1.6 }
  is_weave = F64(24 << level) < lattice.narrowest()
  if is_weave { F32.infinity() } else { 6.0 / F32(1 << level).sqrt() }
}

// Returns the pixels whose miss is plain to see.
fn View.plain_misses(self, most_excused: F32, slack_factor: F32) -> List<Int> {
  plain = max(min(yarn_factor * @usual, most_excused * @faintest), @faintest)
  needed = slack_factor * @needed_slack()
  var pixels = List<Int>()
  for at, miss in @misses {
    if miss.abs() > plain + needed * @slack[at] { pixels.push(at) }
  }

  pixels
}

// How much of the slack this cloth needs. Where the threads are even, it would only hide lines.
fn View.needed_slack(self) -> F32 {
  var shares = List<F32>()
  for at, slack in @slack {
    if slack > @faintest and slack.is_finite() { shares.push(@misses[at] / slack) }
  }

  if shares.is_empty() { 1.0 } else { (6.0 * usual_size(shares)).clamp(0.3, 1.0) }
}

// Whether even the usual miss is nearly plain, as it is when broad, soft bands are left out.
fn View.is_widely_missed(self) -> Bool {
  width = @shape.width
  beyond_slack = List.filled_by(@misses.size, at => {
    if not @slack[at].is_finite() { return F32(0) }
    var total = F32(0)
    for row in [at - width, at, at + width] { total += @misses[row - 1..row + 2].sum() }
    max(total.abs() / 9.0 - 0.3 * @slack[at], 0.0)
  })

  usual_size(beyond_slack) > 0.5 * @faintest
}

// Draws the misses as one channel of a picture, around mid gray.
fn View.draw(self, edit samples: [u8]) {
  plain = max(yarn_factor * @usual, @faintest)
  for at, miss in @misses {
    samples[at * @shape.channels] = u8((128.5 + 100.0 * miss / plain).to_int_clamped(28, 228))
  }
}
