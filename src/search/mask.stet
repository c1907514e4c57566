// Which of a picture's patches look like lid, and the shape that the others make. Its sizes are
// counted in patches.
import ../picture { Area }

// Besides specks, this many things may lie on the lid with the cloth, such as a label or a thread.
const most_strays = 3

// `counts` has how many patches of lid are above and to the left of each corner of a patch.
pub type Mask { whole: Area, counts: List<Int> }

pub table Edge | is_upright: Bool | opposite: Edge | beside: Edge {
  left         | true             | :right         | :top
  top          | false            | :bottom        | :left
  right        | true             | :left          | :top
  bottom       | false            | :top           | :left
}

// The column or row at this edge of an area.
pub fn Edge.place(self, area: Area) -> Int {
  if @is_upright { @strip(area).left } else { @strip(area).top }
}

// How far it is across an area, going in from this edge.
pub fn Edge.breadth(self, area: Area) -> Int {
  if @is_upright { area.width() } else { area.height() }
}

// The row or column along this edge of an area.
pub fn Edge.strip(self, area: Area) -> Area {
  match self {
    :left => Area { ..area, right: area.left + 1 }
    :top => Area { ..area, bottom: area.top + 1 }
    :right => Area { ..area, left: area.right - 1 }
    :bottom => Area { ..area, top: area.bottom - 1 }
  }
}

// That strip, less some of each end.
fn Edge.middle(self, area: Area, ends: Int) -> Area {
  @beside.cut(@beside.opposite.cut(@strip(area), ends), ends)
}

// The area with some depth taken off this edge.
pub fn Edge.cut(self, area: Area, depth: Int) -> Area {
  match self {
    :left => Area { ..area, left: area.left + depth }
    :top => Area { ..area, top: area.top + depth }
    :right => Area { ..area, right: area.right - depth }
    :bottom => Area { ..area, bottom: area.bottom - depth }
  }
}

pub fn places(area: Area, whole: Area) -> List<Int> {
  List.filled_by(area.size(), at => {
    (area.top + at / area.width()) * whole.width() + area.left + at % area.width()
  })
}

pub fn Mask.new(whole: Area, is_lid: [Bool]) -> Mask {
  stride = whole.width() + 1
  var counts = List.filled(stride * (whole.height() + 1), 0)
  for y in 0..whole.height() {
    var in_row = 0
    for x in 0..whole.width() {
      in_row += Int(is_lid[y * whole.width() + x])
      counts[(y + 1) * stride + x + 1] = counts[y * stride + x + 1] + in_row
    }
  }

  Mask { whole, counts }
}

pub fn Mask.lid_in(self, area: Area) -> Int {
  (above, below) = (area.top * (@whole.width() + 1), area.bottom * (@whole.width() + 1))
  @counts[below + area.right]
    - @counts[below + area.left]
    - @counts[above + area.right]
    + @counts[above + area.left]
}

pub fn Mask.cloth_in(self, area: Area) -> Int { area.size() - @lid_in(area) }

// How much of an area looks like lid, from 0 to 1.
pub fn Mask.share(self, area: Area) -> F64 { F64(@lid_in(area)) / F64(area.size()) }

// Takes off the edge with the most lid, until none has more than this share of it. Lid that's
// within `corner` of a corner doesn't count.
pub fn Mask.trimmed(self, most: F64, corner: Int = 0) -> Area {
  var area = @whole
  while area.size() > 0 {
    ends = min(corner, min(area.width(), area.height()) / 6)
    (worst, share) = Edge.all
        .map(edge => (edge, @share(edge.middle(area, ends))))
        .max_by(pair => pair.1)
      else panic("there are edges")
    if share <= most { break }
    area = worst.cut(area, 1)
  }

  area
}

// Patches that touch one another and aren't lid.
data Island { places: List<Int>, bounds: Area }

// The largest comes first.
fn Mask.islands(self) -> List<Island> {
  (columns, rows) = (@whole.width(), @whole.height())
  var is_seen = List.filled_by(@whole.size(), at => @lid_in(@area_of(at)) == 1)
  var islands = List<Island>()
  for start in 0..is_seen.size {
    if replace(edit is_seen[start], true) { continue }
    var found: List<Int> = [start], bounds = @area_of(start), next = 0
    while found.get(next) is some(at) {
      next += 1
      Area { left, top, right, bottom } = @area_of(at)
      bounds = Area {
        left: min(bounds.left, left),
        top: min(bounds.top, top),
        right: max(bounds.right, right),
        bottom: max(bounds.bottom, bottom),
      }

      for y in max(top - 1, 0)..min(bottom + 1, rows) {
        for x in max(left - 1, 0)..min(right + 1, columns) {
          if not replace(edit is_seen[y * columns + x], true) { found.push(y * columns + x) }
        }
      }
    }

    islands.push(Island { places: found, bounds })
  }

  islands.sort_by_int(island => -island.places.size)
  islands
}

fn Mask.area_of(self, at: Int) -> Area {
  (left, top) = (at % @whole.width(), at / @whole.width())
  Area { left, top, right: left + 1, bottom: top + 1 }
}

// Whether it runs beside most of another, as a band does beyond a stripe that looks like lid.
fn Island.is_alongside(self, other: Island) -> Bool {
  (a, b) = (@bounds, other.bounds)
  4 * (min(a.right, b.right) - max(a.left, b.left)) >= 3 * b.width()
    or 4 * (min(a.bottom, b.bottom) - max(a.top, b.top)) >= 3 * b.height()
}

// The mask with everything but one piece counted as lid. Returns none if there's too much else for
// specks and strays, since that may be a pattern's motifs.
pub fn Mask.one_piece(self) -> Mask? {
  islands = @islands()
  largest = try islands.first()
  var is_lid = List.filled(@whole.size(), true), strays = List<Int>()
  for island in islands {
    if island.is_alongside(largest) {
      for at in island.places { is_lid[at] = false }
    } else {
      strays.push(island.places.size)
    }
  }

  specks = strays.sum() - strays.first_items(most_strays).sum()
  if 100 * specks > @whole.size() or 10 * strays.sum() > 4 * @cloth_in(@whole) { return none }
  Mask(@whole, is_lid)
}

// Of each line of patches that goes in from an edge, the part from its first cloth to its last, if
// it has any.
pub fn Mask.spans(self, edge: Edge) -> List<Area> {
  var spans = List<Area>()
  for line in 0..edge.beside.breadth(@whole) {
    var span = edge.beside.strip(edge.beside.cut(@whole, line))
    if @cloth_in(span) == 0 { continue }
    for end in [edge, edge.opposite] {
      while @cloth_in(end.strip(span)) == 0 { span = end.cut(span, 1) }
    }

    spans.push(span)
  }

  spans
}

// The mask with whatever lies between cloth counted as cloth, such as a stripe that looks like lid.
pub fn Mask.filled(self) -> Mask {
  var is_lid = List.filled(@whole.size(), true)
  for span in @spans(:left) + @spans(:top) {
    for at in places(span, @whole) { is_lid[at] = false }
  }

  Mask(@whole, is_lid)
}
