// A scan in small squares, and what the scanner's lid may look like in it.
import parallel
import ../limit { Limit }
import ../picture { Area, Picture, Scale, Shape, meters_per_inch }
import ../vector { Vector }
import ./mask { Edge, Mask, places }
import ./tile { Color }

// A lid's usual red, green and blue are within this many levels of one another.
const widest_tint = F32(20)

// A lid's noise is less than this, as a standard deviation in levels.
const roughest_lid = F32(5)

// How many levels a lid's shading may take it from its usual color, and how many if it's evenly
// lit.
const lid_shading = F32(36)
const even_shading = F32(25)

// Shading changes a lid's tint by less than this.
const tint_shading = F32(12)

// Allowing for any more error than this would make most cloth look like lid.
const loosest_limit = 16

// A scan with no physical scale counts as having this one.
const assumed_dpi = 200.0

// However large the page is, a patch is no wider than this, unless it would have too few pixels.
const widest_patch_mm = 1.25

// A piece of cloth is at least this many patches on a side.
pub const least_patches = 8

// Its color is red, green, blue and alpha, as they show on black.
data Patch { color: Color, roughness: F32 }

// `limit` is how far the coding may have moved each of its samples.
pub type Lid { usual: Patch, limit: F32, shading: F32 = lid_shading }

// A picture in patches of `side` pixels. `whole` is counted in patches, and `per_mm` in pixels.
pub type Page {
  picture: read Picture,
  per_mm: Vector,
  pub readonly side: Int,
  pub readonly whole: Area,
  patches: List<Patch>,
}

// Returns none if the picture is too small to show both lid and cloth.
pub fn Page.of(picture: Picture, scale: Scale?) -> Page? {
  Shape { width, height, .. } = picture.shape
  assumed = assumed_dpi / meters_per_inch
  (across, down) = scale?.pixels_per_meter() else (assumed, assumed)
  per_mm = Vector { x: across, y: down }.times(0.001)
  widest = (widest_patch_mm * min(per_mm.x, per_mm.y)).to_int() else panic("a scale has 32 bits")
  side = max(min(max(width, height) / 256, widest), 4)
  (columns, rows) = (width / side, height / side)
  if min(columns, rows) < least_patches { return none }
  whole = Area { left: 0, top: 0, right: columns, bottom: rows }
  patches = parallel.filled_by(whole.size(), at => {
    Patch.of(picture, at % columns * side, at / columns * side, side)
  })

  Page { picture, per_mm, side, whole, patches }
}

// The color that's hidden in a clear pixel doesn't count.
inline fn shown_color(picture: Picture, x: Int, y: Int) -> Color {
  Shape { width, channels, .. } = picture.shape
  pixel = picture.samples[(y * width + x) * channels..][..channels]
  alpha = if channels % 2 == 0 { F32(pixel[channels - 1]) } else { 255.0 }
  (step, cover) = (Int(channels >= 3), alpha / 255.0)
  [cover * F32(pixel[0]), cover * F32(pixel[step]), cover * F32(pixel[2 * step]), alpha]
}

fn Patch.of(picture: Picture, left: Int, top: Int, side: Int) -> Patch {
  var totals = [0.0; 4], squares = [0.0; 4]
  for y in top..top + side {
    for x in left..left + side {
      for k, level in shown_color(picture, x, y) {
        totals[k] += F64(level)
        squares[k] += F64(level) * F64(level)
      }
    }
  }

  var color = [F32(0); 4], variance = 0.0
  for k in 0..4 {
    mean = totals[k] / F64(side * side)
    color[k] = F32(mean)
    variance += max(squares[k] / F64(side * side) - mean * mean, 0.0)
  }

  Patch { color, roughness: F32((variance / 3.0).sqrt()) }
}

// How far apart its red, green and blue are.
fn tint(color: Color) -> F32 {
  max(color[0], max(color[1], color[2])) - min(color[0], min(color[1], color[2]))
}

fn Lid.distance(self, color: Color) -> F32 {
  var most = F32(0)
  for k in 0..4 { most = max(most, (color[k] - @usual.color[k]).abs()) }
  most
}

// Shading makes a lid lighter or darker, but only the coding can give it a color.
fn Lid.has_color(self, color: Color) -> Bool {
  var change = color
  for k in 0..4 { change[k] -= @usual.color[k] }
  is_colored = tint(color) > widest_tint and tint(change) > tint_shading
  @distance(color) <= if is_colored { @limit + 2.0 } else { @shading }
}

// The coding smooths some blocks of a lid, and leaves noise or a ghost of the cloth in others.
fn Lid.has(self, patch: Patch) -> Bool {
  patch.roughness <= max(1.6 * @usual.roughness + 1.5, 2.5 + 0.6 * @limit)
    and @has_color(patch.color)
}

pub fn Lid.is_white_or_clear(self) -> Bool { @usual.color[0] >= 220.0 or @usual.color[3] <= @limit }

// Any border takes in a corner, so each that's plain may be lid. The lightest comes first. `limit`
// is the one that the picture was restored to.
pub fn Page.lids(self, limit: Limit) -> List<Lid> {
  rim = Edge.all.flat_map(edge => places(edge.strip(@whole), @whole)).map(at => @patches[at])
  var lids = [0, @whole.width() - 1, @whole.size() - @whole.width(), @whole.size() - 1]
    .map(corner => lids_like(@patches[corner], rim, F32(min(limit, loosest_limit))))
    .sorted_by(alike => -(alike.first()?.usual.color[0] else 0.0))
  lids.dedup()
  lids.flat_map(alike => alike)
}

// The median of the rim's patches that are like a corner, if that could be a lid. If they're evenly
// lit, it's given again with less shading, for a piece that differs by less than shading might.
fn lids_like(corner: Patch, rim: [Patch], limit: F32) -> List<Lid> {
  generous = Lid {
    usual: Patch { ..corner, roughness: min(corner.roughness + 1.0, roughest_lid) },
    limit,
  }

  alike = rim.filter(patch => generous.has(patch))
  if alike.is_empty() { return [] }
  var usual = Patch { ..corner, roughness: quartile(alike.map(patch => patch.roughness), 2) }
  for k in 0..4 {
    usual.color[k] = quartile(alike.map(patch => patch.color[k]), 2)
  }

  if usual.roughness > roughest_lid or tint(usual.color).round() > widest_tint { return [] }
  lid = Lid { usual, limit }
  shading = even_shading + 2.0 * quartile(alike.map(patch => lid.distance(patch.color)), 3)
  if shading < lid_shading { [lid, Lid { ..lid, shading }] } else { [lid] }
}

pub fn quartile(values: [F32], quarters: Int) -> F32 {
  values.sorted_by(value => value)[values.size * quarters / 4]
}

pub fn Page.mask(self, lid: Lid) -> Mask { Mask(@whole, @patches.map(patch => lid.has(patch))) }

// Whether most of an area's patches are rougher than the lid.
pub fn Page.is_woven(self, area: Area, lid: Lid) -> Bool {
  smoothest = 1.3 * lid.usual.roughness + 0.5
  2 * places(area, @whole).count(at => @patches[at].roughness > smoothest) > area.size()
}

pub fn Page.all_pixels(self) -> Area {
  Area { left: 0, top: 0, right: @picture.shape.width, bottom: @picture.shape.height }
}

pub fn Page.in_pixels(self, area: Area) -> Area {
  Area {
    left: area.left * @side,
    top: area.top * @side,
    right: area.right * @side,
    bottom: area.bottom * @side,
  }
}

// How many pixels there are in a millimeter, going in from an edge.
pub fn Page.per_mm_from(self, edge: Edge) -> F64 {
  if edge.is_upright { @per_mm.x } else { @per_mm.y }
}

// How many pixels of the lid's color there are in a line that goes in from an edge of an area, up
// to `most`. The line is `along` from the area's top or left. All of these are in pixels.
pub fn Page.lid_run(self, lid: Lid, pixels: Area, edge: Edge, along: Int, most: Int) -> Int {
  for depth in 0..most {
    Area { left, top, .. } = edge.strip(edge.cut(pixels, depth))
    (x, y) = if edge.is_upright { (left, top + along) } else { (left + along, top) }
    if not lid.has_color(shown_color(@picture, x, y)) { return depth }
  }

  most
}
