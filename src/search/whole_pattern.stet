// Chooses the repeat to make a length from.
//
// A swatch file has the repeat that saved the most bytes, if any did. That may be just the weave,
// with an overcheck left to the patches. A length has no patches, so it needs the whole pattern.
// That's found again from the restored cloth, and is only used if it accounts for what's there.
import parallel
import ../picture { Picture }
import ../repeat { Loom, Repeat }
import ./field { Field }
import ./lattice { Candidate, Lattice, fewest_repeats, repeats_to_outvote }
import ./misses { Misses, first_level }
import ./pixel_grid { exact_fit }
import ./proposals { Proposer }
import ./pyramid { Pyramid }
import ./rounding { to_repeat }
import ./search { densities, likely_density }
import ./tile { Tile }
import ./tracking { Fit, follow }

const most_rounds = 6
const attempts_per_round = 4

// A miss of twice a plain one is simply wrong, and a larger miss counts for no more.
const plain_miss = F32(2)

// On a smooth ground, a cell with a line in it misses by far more than most, and must still count.
const line_allowance = 100.0

// Following the threads gives the sharpest tile. But if the pattern isn't a whole number of the
// weave's repeats, they pull it out of line, and only the pattern can be followed.
type Following = threads | pattern

data Attempt { candidate: Candidate, following: Following }

// `drawn` is the repeat as it lies on the cloth, at `first_level`. `error` is the mean squared
// miss.
data Trial {
  attempt: Attempt,
  repeat: Repeat,
  lattice: Lattice,
  field: Field,
  drawn: Picture,
  misses: Misses,
  error: F64,
}

// Returns none if no repeat accounts for the picture's pattern.
pub fn whole_pattern(picture: Picture) -> Repeat? {
  cloth = Pyramid.of(picture)
  found = try (by_way_of_a_copy(cloth) else best_trial(cloth))
  (on_whole_pixels(cloth, found) else found).repeat
}

// A large scan is slow to try a lattice on, so a broad pattern is looked for in a copy first.
fn by_way_of_a_copy(cloth: Pyramid) -> Trial? {
  level = first_level(cloth) - 1
  if level <= 0 { return none }
  small = (try best_trial(Pyramid.of(cloth.level(level)))).attempt.candidate

  // A narrow repeat is the weave's, which the copy may have blurred.
  if small.lattice.narrowest() < 32.0 { return none }
  lattice = small.lattice.times(F64(1 << level))
  candidate = Candidate { ..small, lattice, level: small.level + level }
  trials = run_all(Following.all.map(following => Attempt { candidate, following }), cloth)
  trials.filter(trial => trial.misses.is_whole).min_by(trial => trial.error)
}

// Tries a few lattices at a time, and takes the next from what the best so far has missed. Returns
// none unless the best accounts for the pattern.
fn best_trial(cloth: Pyramid) -> Trial? {
  (picture, proposer) = (cloth.level(0), Proposer.new(cloth))
  var waiting = proposer.first().map(Attempt.of), tried = List<Attempt>()
  var trials = List<Trial>(), leader: Int? = none, is_whole = false
  for round in 0..most_rounds {
    trials.append(run_all(next_attempts(waiting, edit tried, picture), cloth))
    places = List.filled_by(trials.size, at => at)
    whole = places.filter(at => trials[at].is_whole_among(trials, picture))
    is_whole = not whole.is_empty()
    at = try best_of(trials, if is_whole { whole } else { places })
    if at == leader and is_whole { break }
    if at == leader { continue }
    leader = at
    Trial { attempt, field, drawn, misses, .. } = trials[at]
    var proposed = proposer.after(attempt.candidate, field, drawn, misses.leftover)
    if round == 0 and not is_whole {
      proposed = proposed.first_items(2) + proposer.by_texture(field) + proposed
    }

    waiting = [attempt.other_way()] + proposed.map(Attempt.of) + waiting
  }

  if is_whole { trials[try leader] } else { none }
}

fn run_all(attempts: [Attempt], cloth: Pyramid) -> List<Trial> {
  parallel.map(attempts, attempt => attempt.run(cloth)).filter_map(trial => trial)
}

// Takes the first few that are new, and that the picture has room for.
fn next_attempts(waiting: [Attempt], edit tried: List<Attempt>, picture: Picture) -> List<Attempt> {
  var attempts = List<Attempt>()
  for attempt in waiting {
    if attempts.size == attempts_per_round { break }
    lattice = attempt.candidate.lattice
    is_new = not tried.any(other => {
      other.following == attempt.following and other.candidate.lattice.is_like(lattice)
    })

    if is_new and lattice.fits(picture.shape, fewest_repeats) {
      attempts.push(attempt)
      tried.push(attempt)
    }
  }

  attempts
}

// Following the pattern is quicker and surer, where it has some breadth each way.
fn Attempt.of(candidate: Candidate) -> Attempt {
  is_broad = candidate.level >= 2 and candidate.lattice.is_broad()
  Attempt { candidate, following: if is_broad { :pattern } else { :threads } }
}

fn Attempt.other_way(self) -> Attempt {
  is_coarse = @candidate.level >= 2 and @following is :threads
  Attempt { ..self, following: if is_coarse { :pattern } else { :threads } }
}

fn Attempt.run(self, cloth: Pyramid) -> Trial? {
  picture = cloth.level(0)

  // The pattern is followed in a copy that's too small to show the threads.
  finest = match @following {
    :threads => 0
    :pattern => min(if @candidate.lattice.narrowest() > 512.0 { 3 } else { 2 }, @candidate.level)
  }

  var rough = follow(cloth, @candidate, finest, line_allowance)
  var density = densities[likely_density(picture, rough)]

  // The sparser tile starts blank, since averaging wouldn't wear away all of a label's weave.
  if density > 1.0 and not rough.fills_tile(picture, density) {
    (rough.tile, density) = (Tile.new(picture, rough.tile.lattice), 1.0)
  }

  Trial.of(self, cloth, rough.agreed(picture, density, by_pixel: finest == 0))
}

fn Trial.of(attempt: Attempt, cloth: Pyramid, fit: Fit) -> Trial? {
  repeat = try to_repeat(fit.tile, fit.field, 32, 64)
  (across, down) = try repeat.layout.directions(repeat.tile.shape.width, repeat.tile.shape.height)
  lattice = Lattice { across, down }
  shape = cloth.level(0).shape
  drawing = Picture { shape, samples: Loom.new(repeat, shape).rows(0, shape.height) }
  drawn = Pyramid.of(drawing)
  misses = Misses.of(cloth, drawn, lattice, attempt.following is :threads)
  error = misses.sizes.sum(size => F64(min(size, plain_miss)).powi(2)) / F64(misses.sizes.size)
  small = drawn.level(first_level(cloth))
  Trial { attempt, repeat, lattice, field: fit.field, drawn: small, misses, error }
}

// A design that repeats on whole pixels can be copied exactly.
fn on_whole_pixels(cloth: Pyramid, followed: Trial) -> Trial? {
  picture = cloth.level(0)
  fit = try exact_fit(picture, followed.lattice)

  // An upright tile holds several repeats of a design with a drop. If the scan has few such tiles,
  // that would keep a flaw, or be blank where the scan ends, and still match the scan.
  upright = fit.tile.lattice
  is_larger = upright.area() > 1.5 * followed.lattice.area()
  if is_larger and not upright.fits(picture.shape, repeats_to_outvote) { return none }
  exact = try Trial.of(followed.attempt, cloth, fit)
  is_as_good = exact.misses.is_whole and exact.error <= followed.error + 0.001
  if is_as_good and exact.lattice.area() < 4.5 * followed.lattice.area() { exact } else { none }
}

// What a repeat misses can't be put down to uneven yarn if another misses far less.
fn Trial.is_whole_among(self, trials: [Trial], picture: Picture) -> Bool {
  @misses.is_whole and not trials.any(rival => {
    rival.lattice.fits(picture.shape, repeats_to_outvote)
      and not rival.lattice.is_like(@lattice)
      and @error > 1.6 * rival.error + 0.03
  })
}

// Returns the place of the smallest of these repeats that no larger one is fuller than.
fn best_of(trials: [Trial], among: [Int]) -> Int? {
  places = among.sorted_by(at => trials[at].lattice.area())
  var best = try places.first()
  for at in places[1..] {
    if trials[at].improves_on(trials[best]) { best = at }
  }

  best
}

fn Trial.improves_on(self, smaller: Trial) -> Bool {
  if @lattice.area() < 1.2 * smaller.lattice.area() { return @error < smaller.error }
  is_fuller(@misses.sizes, smaller.misses.sizes)
}

// Whether a larger repeat mends much of what a smaller one misses, and spoils little. One that has
// only taken in a flaw, a label or a margin spoils the same spot in all its other repeats.
fn is_fuller(larger: [F32], smaller: [F32]) -> Bool {
  var missed = 0.0, mended = 0.0, spoiled = 0.0
  for at, miss in smaller {
    (before, after) = (F64(min(miss, plain_miss)), F64(min(larger[at], plain_miss)))
    if min(before, after) == F64(plain_miss) { continue }
    missed += before * before + 0.005
    mended += max(before * before - after * after, 0.0)
    spoiled += max(after * after - before * before, 0.0)
  }

  mended > 0.2 * missed and spoiled < 0.2 * mended
}
