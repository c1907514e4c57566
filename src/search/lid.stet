// Finds the cloth in a scan that also shows the scanner's lid.
import parallel
import ../picture { Area, Picture, Shape }
import ./tile { Color }

// A lid's usual red, green and blue are within this many levels of one another.
const widest_tint = F32(20)

// A lid's noise is less than this, as a standard deviation in levels.
const roughest_lid = F32(5)

// How many levels a lid's shading may take it from its usual color.
const lid_shading = F32(36)

// A piece of cloth is at least this many patches on a side.
const least_patches = 8

// The cloth is inside the area. A doubtful border may be lid, or the plain ground of a pattern.
pub type Border = absent | lid(Area) | doubtful(Area)

// A small square of the picture.
data Patch { color: Color, roughness: F32 }

// Which of the picture's patches look like the lid. Its areas are counted in patches.
type Mask { whole: Area, lid: Patch, is_lid: List<Bool> }

type Edge = left | top | right | bottom

pub fn find_border(picture: Picture) -> Border {
  shape = picture.shape
  side = max(max(shape.width, shape.height) / 256, 4)
  (columns, rows) = (shape.width / side, shape.height / side)
  if min(columns, rows) < least_patches { return :absent }
  whole = Area { left: 0, top: 0, right: columns, bottom: rows }
  patches = parallel.filled_by(whole.size(), at => {
    Patch.of(picture, at % columns * side, at / columns * side, side)
  })

  masks = corner_masks(patches, whole).filter(mask => mask.lid.is_colorless(shape.channels))
  for mask in masks {
    // Cloth that lies askew has wedges of lid along its sides, so this trims some cloth too.
    inner = mask.trimmed(0.1)
    if inner != whole and mask.is_cloth(inner, patches) { return :lid(in_pixels(inner, side)) }
  }

  mask = masks.first() else return :absent

  // Stripes can have a plain margin on two opposite sides, but not around a corner.
  outer = mask.trimmed(0.99)
  is_cornered = outer.width() < columns and outer.height() < rows
  if is_cornered and min(outer.width(), outer.height()) >= least_patches {
    return :doubtful(in_pixels(outer, side))
  }

  :absent
}

fn Patch.of(picture: Picture, left: Int, top: Int, side: Int) -> Patch {
  Shape { width, channels, .. } = picture.shape
  var color = [F32(0); 4], variance = 0.0
  for channel in 0..channels {
    var total = 0, squares = 0
    for y in top..top + side {
      for x in left..left + side {
        sample = Int(picture.samples[(y * width + x) * channels + channel])
        total += sample
        squares += sample * sample
      }
    }

    mean = F64(total) / F64(side * side)
    color[channel] = F32(mean)
    variance += max(F64(squares) / F64(side * side) - mean * mean, 0.0)
  }

  Patch { color, roughness: F32((variance / F64(channels)).sqrt()) }
}

fn Patch.is_like(self, lid: Patch) -> Bool {
  @roughness <= 1.6 * lid.roughness + 1.5
    and every k in 0..4 { (@color[k] - lid.color[k]).abs() <= lid_shading }
}

// A ground of any other color than white, gray or black is cloth, unless it's clear.
fn Patch.is_colorless(self, channels: Int) -> Bool {
  [red, green, blue, alpha] = @color
  tint = max(red, max(green, blue)) - min(red, min(green, blue))
  channels < 3 or tint.round() <= widest_tint or (channels == 4 and alpha <= widest_tint)
}

// Any border takes in a corner, so there's a mask for each that's smooth, with the lightest first.
fn corner_masks(patches: [Patch], whole: Area) -> List<Mask> {
  rim = Edge.all.flat_map(edge => places(strip(whole, edge), whole)).map(at => patches[at])
  [0, whole.width() - 1, whole.size() - whole.width(), whole.size() - 1]
    .filter_map(corner => usual_lid(rim, patches[corner]))
    .sorted_by(lid => -lid.color[0])
    .map(lid => Mask { whole, lid, is_lid: patches.map(patch => patch.is_like(lid)) })
}

// The median of the rim's patches that are like a corner, if they're smooth enough to be a lid.
fn usual_lid(rim: [Patch], corner: Patch) -> Patch? {
  generous = Patch { ..corner, roughness: min(corner.roughness + 1.0, roughest_lid) }
  alike = rim.filter(patch => patch.is_like(generous))
  middle = alike.size / 2
  roughness = try alike.sorted_by(patch => patch.roughness).get(middle)?.roughness
  if roughness > roughest_lid { return none }
  Patch { color: alike.sorted_by(patch => patch.color[0])[middle].color, roughness }
}

// The row or column along one edge.
fn strip(area: Area, edge: Edge) -> Area {
  match edge {
    :left => Area { ..area, right: area.left + 1 }
    :top => Area { ..area, bottom: area.top + 1 }
    :right => Area { ..area, left: area.right - 1 }
    :bottom => Area { ..area, top: area.bottom - 1 }
  }
}

fn places(area: Area, whole: Area) -> List<Int> {
  List.filled_by(area.size(), at => {
    (area.top + at / area.width()) * whole.width() + area.left + at % area.width()
  })
}

// How much of an area looks like lid, from 0 to 1.
fn Mask.share(self, area: Area) -> F64 {
  F64(places(area, @whole).count(at => @is_lid[at])) / F64(area.size())
}

// Takes off the edge with the most lid, until none has more than this share of it.
fn Mask.trimmed(self, most: F64) -> Area {
  var area = @whole
  while area.size() > 0 {
    worst = Edge.all.max_by(edge => @share(strip(area, edge))) else panic("there are edges")
    if @share(strip(area, worst)) <= most { break }
    match worst {
      :left => area.left += 1
      :top => area.top += 1
      :right => area.right -= 1
      :bottom => area.bottom -= 1
    }
  }

  area
}

// Whether an area is a piece of cloth on a lid, rather than a label or a motif on smooth cloth.
fn Mask.is_cloth(self, area: Area, patches: [Patch]) -> Bool {
  if min(area.width(), area.height()) < least_patches { return false }
  inside = places(area, @whole)
  if 10 * inside.count(at => not @is_lid[at]) < 6 * @is_lid.count(is_lid => not is_lid) {
    return false
  }

  // A white label inside looks like lid too. Any other color that's also inside is the pattern's,
  // unless it's along the whole of an edge.
  plain_edges = Edge.all.count(edge => @share(strip(@whole, edge)) >= 0.9)
  is_white = @lid.color[0] >= 200.0
  most_inside = if plain_edges > 0 { 0.25 } else if is_white { 0.1 } else { 0.005 }
  if @share(area) >= most_inside { return false }

  // A label is small and mostly smooth. A cloth's own plain stripe runs along only one edge.
  woven = inside.count(at => patches[at].roughness > 1.3 * @lid.roughness + 0.5)
  is_woven = 2 * woven > inside.size
  is_large = 4 * area.size() >= @whole.size()
  if is_large { is_woven or is_white or plain_edges >= 2 } else { is_woven and is_white }
}

// Each edge loses two more patches, for the cloth's cut edge and its shadow, or a sliver of lid.
fn in_pixels(area: Area, side: Int) -> Area {
  Area {
    left: (area.left + 2) * side,
    top: (area.top + 2) * side,
    right: (area.right - 2) * side,
    bottom: (area.bottom - 2) * side,
  }
}
