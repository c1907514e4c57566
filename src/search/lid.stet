// Finds the cloth in a scan that also shows the scanner's lid, by the rule that README.md gives.
import ../limit { Limit }
import ../picture { Area, Picture, Scale }
import ./mask { Edge, Mask }
import ./patches { Lid, Page, least_patches, quartile }

// A piece is at least 50 mm each way, to the nearest millimeter. Anything less may be a label.
const least_piece_mm = 49.5

// Lid may reach this far into a cut edge, or beside one that's askew, this deep for its length.
const deepest_notch_mm = 5.0
const steepest_wedge = 0.25

// With `lid`, `clean` is all cloth. `searched` may keep some lid at its rim, rather than lose a
// repeat. A doubtful border may be lid, or the plain ground of a pattern, and has the areas in
// which to look for that pattern, with the likeliest first.
pub type Border = absent | lid(clean: Area, searched: Area) | doubtful(List<Area>)

// What lies on some lid, in patches. `seen` has all that looks like that lid, and `own` has any
// strays as lid too, if `is_alone`. `inner` is inside the piece's outline, and `outer` is around
// it.
type Piece {
  page: read Page,
  lid: Lid,
  seen: Mask,
  own: Mask,
  is_alone: Bool,
  is_big: Bool,
  inner: Area,
  outer: Area,
}

// `limit` is the one that the picture was restored to.
pub fn find_border(picture: Picture, scale: Scale?, limit: Limit) -> Border {
  page = Page.of(picture, scale) else return :absent

  // Smooth gray cloth in a corner can pass for lid too. The real lid surrounds more, or is
  // smoother.
  var best = Border.absent, best_rank = (false, 0, false)
  for lid in page.lids(limit) {
    piece = Piece.on(page, lid) else continue
    border = piece.border()
    rank = (border is :lid(_, _), piece.plain_edges(), page.is_woven(piece.inner, lid))
    if border is not :absent and (best is :absent or rank > best_rank) {
      (best, best_rank) = (border, rank)
    }
  }

  best
}

// Returns none if there's too little of that lid to be a border.
fn Piece.on(page: Page, lid: Lid) -> Piece? {
  seen = page.mask(lid)
  if Edge.all.all(edge => seen.share(edge.strip(page.whole)) <= 0.1) { return none }
  alone = seen.one_piece()
  is_alone = alone is not none
  own = alone else seen
  outline = own.filled()
  is_big = [Edge.left, :top].all(edge => breadth_mm(page, lid, outline, edge) >= least_piece_mm)

  // Cloth that lies askew has wedges of lid along its sides, so `inner` leaves out some cloth too.
  // A notch in a corner is left to go with the teeth.
  Piece {
    page,
    lid,
    seen,
    own,
    is_alone,
    is_big,
    inner: outline.trimmed(0.0, notch_depth(page)),
    outer: own.trimmed(0.99),
  }
}

// The deepest notch, counted in patches.
fn notch_depth(page: Page) -> Int {
  pixels = deepest_notch_mm * min(page.per_mm_from(:left), page.per_mm_from(:top))
  (pixels.to_int() else panic("a scale has 32 bits")) / page.side
}

// How far it is across an outline from one edge. The upper quartile leaves out a loose thread.
fn breadth_mm(page: Page, lid: Lid, outline: Mask, edge: Edge) -> F64 {
  side = page.side
  lengths = outline.spans(edge).map(span => {
    // The patch at each end may be partly lid. If it's all that color, it may be rough cloth.
    runs =
      [edge, edge.opposite].map(end => page.lid_run(lid, page.in_pixels(span), end, side / 2, side))
    F32(span.size() * side - runs.filter(run => run < side).sum())
  })

  if lengths.is_empty() { 0.0 } else { F64(quartile(lengths, 3)) / page.per_mm_from(edge) }
}

fn Piece.border(self) -> Border {
  (whole, is_white) = (@page.whole, @lid.is_white_or_clear())
  if @is_solid() {
    // On white, a label is small and mostly smooth.
    is_unlike_label = 4 * @inner.size() >= whole.size() or @page.is_woven(@inner, @lid)
    if @is_big or (is_white and is_unlike_label) { return @less_teeth() }
    if not is_white { return :absent }
  }

  // Stripes can have a plain margin on two opposite sides, but not around a corner.
  if @outer == whole or not has_room(@outer) { return :absent }
  is_broad = [Edge.left, :top].all(edge => {
    F64(edge.breadth(@outer) * @page.side) >= least_piece_mm * @page.per_mm_from(edge)
  })

  is_parted = @own.spans(:left).size < @outer.height() or @own.spans(:top).size < @outer.width()
  if not (is_broad or is_white) or not (@is_cornered() or (is_broad and not is_parted)) {
    return :absent
  }

  :doubtful(@likely_areas(is_broad))
}

// `is_broad` says that the pattern reaches too far to be a label's.
fn Piece.likely_areas(self, is_broad: Bool) -> List<Area> {
  var areas: List<Area> = [@less_sliver(@outer)]
  is_askew = 20 * @inner.size() < 19 * @outer.size()
  if @is_alone and is_broad and is_askew and has_room(@inner) { areas.push(@less_sliver(@inner)) }

  // A search of the whole page would leave a small piece out as a label, and find only plain lid.
  is_large = 4 * @outer.size() >= @page.whole.size()
  if is_broad and not is_large { return areas }

  // Around a label, or separate motifs, the ground is most likely the cloth's.
  if @is_alone and is_large { areas + [@page.all_pixels()] } else { [@page.all_pixels()] + areas }
}

fn has_room(area: Area) -> Bool { min(area.width(), area.height()) >= least_patches }

// How many of the page's edges are all lid.
fn Piece.plain_edges(self) -> Int {
  Edge.all.count(edge => @seen.share(edge.strip(@page.whole)) >= 0.9)
}

fn Piece.is_cornered(self) -> Bool {
  @outer.width() < @page.whole.width() and @outer.height() < @page.whole.height()
}

// Whether it plainly differs from the lid, and isn't a pattern on a ground like that.
fn Piece.is_solid(self) -> Bool {
  whole = @page.whole
  if not has_room(@inner) { return false }

  // A narrow piece that lies askew loses much of itself, but one motif mustn't stand for several.
  least_kept = if @is_alone { 0.25 } else { 0.6 }
  if F64(@own.cloth_in(@inner)) < least_kept * F64(@own.cloth_in(whole)) { return false }

  // A white label inside looks like lid too. Any other color that's also inside is the pattern's,
  // unless it's along the whole of an edge. Even then it may be just one more of the stripes.
  var core = @inner
  for edge in Edge.all {
    core = edge.cut(core, min(notch_depth(@page), edge.breadth(@inner) / 6))
  }

  inside = @seen.share(core)
  if @plain_edges() == 0 {
    return @has_only_wedges() and inside < if @lid.is_white_or_clear() { 0.1 } else { 0.005 }
  }

  inside < if @is_cornered() or @seen.lid_in(whole) > 2 * @seen.lid_in(@inner) { 0.25 } else { 0.1 }
}

// Whether the lid is too shallow for a label in the corner, which would take a band away with it.
fn Piece.has_only_wedges(self) -> Bool {
  whole = @page.whole
  Edge.all.all(edge => {
    depth = edge.place(@inner) - edge.place(whole)
    F64(depth.abs() * @page.side) <= @deepest_lid(whole, edge)
  })
}

// How many pixels in from an edge of an area lid may reach, given two patches to spare.
fn Piece.deepest_lid(self, area: Area, edge: Edge) -> F64 {
  notch = deepest_notch_mm * @page.per_mm_from(edge) + F64(2 * @page.side)
  max(notch, steepest_wedge * F64(@page.side * @seen.lid_in(edge.strip(area))))
}

fn Piece.less_teeth(self) -> Border {
  // Near a corner, the gaps between one edge's teeth would pass for deep ones in the next. So each
  // edge is measured along its middle first, and then along all that the others leave of it.
  (pixels, bare) = (@page.in_pixels(@inner), @less_sliver(@inner))
  var middle = bare, rough = bare, clean = bare, searched = bare
  for edge in Edge.all { middle = edge.cut(middle, edge.breadth(pixels) / 5) }
  for edge in Edge.all { rough = edge.cut(rough, @teeth_depth(edge, middle)) }
  for edge in Edge.all {
    depth = @teeth_depth(edge, rough)
    clean = edge.cut(clean, depth)

    // The cloth's own threads may have the lid's color, so what was found needn't be teeth.
    if @seen.share(edge.strip(@inner)) > @seen.share(@inner) + 0.1 {
      searched = edge.cut(searched, depth)
    }
  }

  :lid(clean, searched)
}

// How many pixels the lid's color reaches in from an edge, beside some area of pixels, if that's
// more than a sliver. It can't cross a colored band, so none is lost with it.
fn Piece.teeth_depth(self, edge: Edge, beside: Area) -> Int {
  pixels = @page.in_pixels(@inner)
  start = edge.beside.place(beside) - edge.beside.place(pixels)
  most = @deepest_lid(@inner, edge).to_int_clamped(0, edge.breadth(pixels) / 5)
  var deepest = 0
  for along in start..start + edge.beside.breadth(beside) {
    // A longer run is the cloth's own stripe.
    run = @page.lid_run(@lid, pixels, edge, along, most + 1)
    if run <= most { deepest = max(deepest, run) }
  }

  if deepest < @page.side { 0 } else { deepest }
}

// Returns pixels. Each edge loses two more patches, for the cloth's cut edge and its shadow, or a
// sliver of lid.
fn Piece.less_sliver(self, area: Area) -> Area {
  var less = area
  for edge in Edge.all { less = edge.cut(less, 2) }
  @page.in_pixels(less)
}
