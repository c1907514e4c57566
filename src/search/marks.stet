// A coarse map of where the cloth plainly differs from a repeat, and whether a flaw and a label
// could account for all of that.
import math { pi }
import ../picture { Area, Shape }
import ../vector { Vector }

// The map has up to this many cells on a side, whatever the size of the cloth.
const most_cells = 96

// A flaw lies in a straight lane, at any angle, that's this many hundredths of the cloth wide.
const flaw_width = 5

// A label lies in one of these boxes, in 40ths of the cloth's sides.
const label_steps = 40
const label_boxes = [(16, 16), (22, 12), (12, 22)]

// Specks are ignored until they'd add up to this much of a line across the cloth.
const most_specks = 0.25

pub type Marks { columns: Int, rows: Int, is_marked: List<Bool> }

pub fn Marks.new(shape: Shape) -> Marks {
  (columns, rows) = (min(shape.width, most_cells), min(shape.height, most_cells))
  Marks { columns, rows, is_marked: List.filled(columns * rows, false) }
}

// The cell that holds a pixel of a picture of the cloth, at any size.
fn Marks.cell_of(self, shape: Shape, pixel: Int) -> Int {
  pixel / shape.width * @rows / shape.height * @columns
    + pixel % shape.width * @columns / shape.width
}

// Marks each cell that has enough of these pixels to make a line halfway across it.
pub fn Marks.add(edit self, shape: Shape, pixels: [Int]) {
  var counts = List.filled(@is_marked.size, 0)
  for pixel in pixels { counts[@cell_of(shape, pixel)] += 1 }
  least = max(min(shape.width / @columns, shape.height / @rows) / 2, 1)
  for at, count in counts {
    if count >= least { @is_marked[at] = true }
  }
}

// The marked cells that have at least `least` marks, with their own, within `reach` of them. Cells
// near the rim are left out, since they may hold a sliver of lid.
fn Marks.crowded(self, reach: Int, least: Int) -> List<Int> {
  var found = List<Int>()
  for y in 2..@rows - 2 {
    for x in 2..@columns - 2 {
      at = y * @columns + x
      if @is_marked[at] and @around(at, reach).count(near => @is_marked[near]) >= least {
        found.push(at)
      }
    }
  }

  found
}

fn Marks.around(self, at: Int, reach: Int) -> List<Int> {
  (column, row) = (at % @columns, at / @columns)
  var found = List<Int>()
  for y in max(row - reach, 0)..min(row + reach + 1, @rows) {
    for x in max(column - reach, 0)..min(column + reach + 1, @columns) {
      found.push(y * @columns + x)
    }
  }

  found
}

// Each cell's middle, on a cloth whose sides are 1 long.
fn Marks.points(self, cells: [Int]) -> List<Vector> {
  cells.map(at => Vector {
    x: (F64(at % @columns) + 0.5) / F64(@columns),
    y: (F64(at / @columns) + 0.5) / F64(@rows),
  })
}

// Whether the marks are no more than a label, some specks, and one flaw if that's allowed.
pub fn Marks.are_blemishes(self, allows_flaw: Bool) -> Bool {
  points = @points(@crowded(1, 2))

  // Most of a second line would fit in a label's box, and the rest might pass for specks.
  if @has_line(points) and (not allows_flaw or @has_line(without_flaw(points))) { return false }
  left = if allows_flaw {
    min(without_flaw(@without_label(points)).size, @without_label(without_flaw(points)).size)
  } else {
    @without_label(points).size
  }

  F64(left) < most_specks * F64(max(@columns, @rows))
}

// If the solid marks are nearly all in one label, returns the pixels in and around them.
pub fn Marks.label_pixels(self, shape: Shape) -> List<Int> {
  solid = @crowded(2, 25)
  if 4 * @without_label(@points(solid)).size >= solid.size { return [] }
  var is_label = List.filled(@is_marked.size, false)
  for near in solid.flat_map(at => @around(at, 4)) { is_label[near] = true }
  List
    .filled_by(shape.width * shape.height, pixel => pixel)
    .filter(pixel => is_label[@cell_of(shape, pixel)])
}

// A strip that's `flaw_width` wide, and begins `start` hundredths along its normal.
data Lane { normal: Vector, start: Int }

fn Lane.has(self, point: Vector) -> Bool {
  @start <= hundredths_along(@normal, point) < @start + flaw_width
}

fn fullest_lane(points: [Vector]) -> Lane {
  var most = 0, best = Lane { normal: Vector {}, start: 0 }
  for degrees in 0..180 {
    angle = pi * F64(degrees) / 180.0
    normal = Vector { x: angle.cos(), y: angle.sin() }
    var counts = List.filled(300, 0)
    for point in points { counts[hundredths_along(normal, point)] += 1 }
    for start in 0..=counts.size - flaw_width {
      count = counts[start..start + flaw_width].sum()
      if count > most { (most, best) = (count, Lane { normal, start }) }
    }
  }

  best
}

fn without_flaw(points: [Vector]) -> List<Vector> {
  lane = fullest_lane(points)
  points.filter(point => not lane.has(point))
}

// Whether the fullest lane has a line in it that's longer than any label, and isn't just specks.
fn Marks.has_line(self, points: [Vector]) -> Bool {
  lane = fullest_lane(points)
  places = points.filter(point => lane.has(point)).map(point => point.cross(lane.normal))
  if 2 * places.size < min(@columns, @rows) or places.is_empty() { return false }
  sorted = places.sorted_by(place => place)
  sorted[sorted.size * 9 / 10] - sorted[sorted.size / 10] > 0.55
}

fn hundredths_along(normal: Vector, point: Vector) -> Int {
  (100.0 * (point.dot(normal) + 1.5)).to_int(0, 299) else panic("a point is on the cloth")
}

// Removes the points in the box that holds the most.
fn Marks.without_label(self, points: [Vector]) -> List<Vector> {
  var counts = List.filled(label_steps * label_steps, 0)
  for (x, y) in points.map(label_place) { counts[y * label_steps + x] += 1 }
  var most = 0, best = Area { left: 0, top: 0, right: 0, bottom: 0 }
  for (width, height) in label_boxes {
    for top in 0..=label_steps - height {
      for left in 0..=label_steps - width {
        var count = 0
        for y in top..top + height { count += counts[y * label_steps + left..][..width].sum() }
        if count > most {
          (most, best) = (count, Area { left, top, right: left + width, bottom: top + height })
        }
      }
    }
  }

  // A label that fills the box is blurred past its edges in the smallest copy.
  is_full = 4 * most * label_steps * label_steps >= 3 * best.size() * @is_marked.size
  blur = Int(is_full)
  points.filter(point => {
    (x, y) = label_place(point)
    not (best.left - blur <= x < best.right + blur and best.top - blur <= y < best.bottom + blur)
  })
}

fn label_place(point: Vector) -> (Int, Int) {
  Vector { x, y } = point.times(F64(label_steps))
  (x.to_int_clamped(0, label_steps - 1), y.to_int_clamped(0, label_steps - 1))
}
