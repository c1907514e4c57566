// Which of a picture's patches look like lid, and the shape that the others make. Its sizes are
// counted in patches.
import ../picture { Area }

// `counts` has how many patches of lid are above and to the left of each corner of a patch.
pub type Mask { whole: Area, counts: List<Int> }

pub type Edge = left | top | right | bottom

// The row or column along this edge of an area.
pub fn Edge.strip(self, area: Area) -> Area {
  match self {
    :left => Area { ..area, right: area.left + 1 }
    :top => Area { ..area, bottom: area.top + 1 }
    :right => Area { ..area, left: area.right - 1 }
    :bottom => Area { ..area, top: area.bottom - 1 }
  }
}

// The area with some depth taken off this edge.
pub fn Edge.cut(self, area: Area, depth: Int) -> Area {
  match self {
    :left => Area { ..area, left: area.left + depth }
    :top => Area { ..area, top: area.top + depth }
    :right => Area { ..area, right: area.right - depth }
    :bottom => Area { ..area, bottom: area.bottom - depth }
  }
}

pub fn places(area: Area, whole: Area) -> List<Int> {
  List.filled_by(area.size(), at => {
    (area.top + at / area.width()) * whole.width() + area.left + at % area.width()
  })
}

pub fn Mask.new(whole: Area, is_lid: [Bool]) -> Mask {
  stride = whole.width() + 1
  var counts = List.filled(stride * (whole.height() + 1), 0)
  for y in 0..whole.height() {
    var in_row = 0
    for x in 0..whole.width() {
      in_row += Int(is_lid[y * whole.width() + x])
      counts[(y + 1) * stride + x + 1] = counts[y * stride + x + 1] + in_row
    }
  }

  Mask { whole, counts }
}

pub fn Mask.lid_in(self, area: Area) -> Int {
  (above, below) = (area.top * (@whole.width() + 1), area.bottom * (@whole.width() + 1))
  @counts[below + area.right]
    - @counts[below + area.left]
    - @counts[above + area.right]
    + @counts[above + area.left]
}

pub fn Mask.cloth_in(self, area: Area) -> Int { area.size() - @lid_in(area) }

// How much of an area looks like lid, from 0 to 1.
pub fn Mask.share(self, area: Area) -> F64 { F64(@lid_in(area)) / F64(area.size()) }

// Takes off the edge with the most lid, until none has more than this share of it.
pub fn Mask.trimmed(self, most: F64) -> Area {
  var area = @whole
  while area.size() > 0 {
    worst = Edge.all.max_by(edge => @share(edge.strip(area))) else panic("there are edges")
    if @share(worst.strip(area)) <= most { break }
    area = worst.cut(area, 1)
  }

  area
}
