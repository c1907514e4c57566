// The warp and the shading while they're being fitted, at the nodes of the finest grid.
import ../grid { least_spacing, nodes_along }
import ../picture { Area, Shape }
import ../vector { Symmetric, Vector }
import ./tile { Cell, Color, Pull }

const spacing = least_spacing

// How firmly the warp resists bending: 1 over the square of a likely bend at a node, in pixels.
const bending_stiffness = 15.0
const relaxing_sweeps = 12

pub data Node { offset: Vector = Vector {}, shade: Color = [1.0; 4], trust: F64 = 1.0 }

pub data Field { shape: Shape, columns: Int, rows: Int, nodes: List<Node> }

pub fn Field.new(shape: Shape) -> Field {
  (columns, rows) = (nodes_along(shape.width, spacing), nodes_along(shape.height, spacing))
  Field { shape, columns, rows, nodes: List.filled(columns * rows, Node {}) }
}

// A node's column and row.
pub fn Field.place(self, at: Int) -> (Int, Int) { (at % @columns, at / @columns) }

pub fn Field.center(self, at: Int) -> Vector {
  Vector.of(at % @columns * spacing, at / @columns * spacing)
}

// The nodes that are at most `reach` columns and rows from one, including that one.
pub fn Field.around(self, at: Int, reach: Int) -> List<Int> {
  (column, row) = @place(at)
  var found = List<Int>()
  for y in max(row - reach, 0)..min(row + reach + 1, @rows) {
    for x in max(column - reach, 0)..min(column + reach + 1, @columns) {
      found.push(y * @columns + x)
    }
  }

  found
}

// The pixels that are nearest to a node. There may be none, for a node beyond the edge.
pub fn Field.cell(self, at: Int) -> Cell {
  (column, row) = @place(at)
  (x, y) = (column * spacing - spacing / 2, row * spacing - spacing / 2)
  area = Area {
    left: x.clamp(0, @shape.width),
    top: y.clamp(0, @shape.height),
    right: min(x + spacing, @shape.width),
    bottom: min(y + spacing, @shape.height),
  }

  node = @nodes[at]
  pull = Pull {
    offset: node.offset,
    per_x: @slope(at, column, @columns, 1),
    per_y: @slope(at, row, @rows, @columns),
  }

  Cell { area, center: @center(at), pull, shade: node.shade, trust: node.trust }
}

// The node is at `position` in a line of `count` nodes that are `stride` apart.
fn Field.slope(self, at: Int, position: Int, count: Int, stride: Int) -> Vector {
  (back, forward) = (Int(position > 0), Int(position < count - 1))
  rise = @nodes[at + forward * stride].offset.minus(@nodes[at - back * stride].offset)
  rise.times(1.0 / F64((back + forward) * spacing))
}

pub fn Field.nearest(self, point: Vector) -> Int {
  column = (point.x / F64(spacing) + 0.5).to_int_clamped(0, @columns - 1)
  row = (point.y / F64(spacing) + 0.5).to_int_clamped(0, @rows - 1)
  row * @columns + column
}

// The nearest node, with its offset carried on to the point, which may be outside the picture.
pub fn Field.node_at(self, point: Vector) -> Node {
  cell = @cell(@nearest(point))
  Node { offset: cell.pull.at(point.minus(cell.center)), shade: cell.shade, trust: cell.trust }
}

// Returns the same field for a picture of twice the size.
pub fn Field.doubled(self, shape: Shape) -> Field {
  var finer = Field.new(shape)
  for at in 0..finer.nodes.size {
    node = @node_at(finer.center(at).times(0.5))
    finer.nodes[at] = Node { ..node, offset: node.offset.times(2.0) }
  }

  finer
}

// What the picture says about a node: it's drawn by `force`, less `stiffness` times how far it
// moves.
pub data Spring { stiffness: Symmetric = Symmetric {}, force: Vector = Vector {} }

// Moves the nodes to balance their springs against bending, so that a node with nothing to line up
// on follows its neighbors.
pub fn Field.relax(edit self, springs: [Spring]) {
  starts = @nodes.map(node => node.offset)
  for _ in 0..relaxing_sweeps {
    for at, spring in springs {
      (column, row) = @place(at)
      (across, across_stiffness) = @bending(at, column, @columns, 1)
      (down, down_stiffness) = @bending(at, row, @rows, @columns)
      offset = @nodes[at].offset
      force =
        spring.force.minus(spring.stiffness.apply(offset.minus(starts[at]))).plus(across).plus(down)
      stiffness = spring.stiffness.plus(Symmetric.even(across_stiffness + down_stiffness))
      if stiffness.solve(force) is some(move) { @nodes[at].offset = offset.plus(move.at_most(1.0)) }
    }
  }
}

// The force and stiffness at a node from each bend that it's part of, along one line of nodes.
inline fn Field.bending(self, at: Int, position: Int, count: Int, stride: Int) -> (Vector, F64) {
  var force = Vector {}, stiffness = 0.0
  for from_node in max(-1, 1 - position)..min(2, count - 1 - position) {
    middle = at + from_node * stride
    ends = @nodes[middle - stride].offset.plus(@nodes[middle + stride].offset)
    share = if from_node == 0 { -2.0 } else { 1.0 }
    force = force.minus(ends.minus(@nodes[middle].offset.times(2.0)).times(share))
    stiffness += share * share
  }

  (force.times(bending_stiffness), stiffness * bending_stiffness)
}

// The shading around a point, blurred over `reach` nodes each way so that single threads don't
// show.
pub fn Field.shade_near(self, at: Int, reach: Int) -> Color {
  var total = [F32(0.001); 4], total_weight = F32(0.001)
  (column, row) = @place(at)
  for other in @around(at, reach) {
    (x, y) = @place(other)
    nearness = (reach + 1 - (x - column).abs()) * (reach + 1 - (y - row).abs())
    weight = F32(nearness) * F32(@nodes[other].trust)
    for k in 0..4 { total[k] += weight * @nodes[other].shade[k] }
    total_weight += weight
  }

  for k in 0..4 { total[k] /= total_weight }
  total
}

// The mean shading of the nodes that are trusted.
pub fn Field.mean_shade(self) -> Color {
  weight = 0.001 + @nodes.sum(node => node.trust)
  var mean = [F32(0); 4]
  for k in 0..4 {
    mean[k] = F32((0.001 + @nodes.sum(node => node.trust * F64(node.shade[k]))) / weight)
  }

  mean
}

// The even stretch that best fits the nodes that are trusted.
pub fn Field.mean_stretch(self) -> Pull {
  trend(List.filled_by(@nodes.size, at => {
    Sighting { point: @center(at), offset: @nodes[at].offset, weight: @nodes[at].trust }
  }))
}

// An offset that was seen at a point.
pub data Sighting { point: Vector, offset: Vector, weight: F64 }

// Returns the even stretch that best fits some sightings, as it is at the point (0, 0). If they
// don't spread in some direction, it has no slope that way.
pub fn trend(sightings: [Sighting]) -> Pull {
  var weight = 1e-12, point = Vector {}, offset = Vector {}
  for seen in sightings {
    weight += seen.weight
    point = point.plus(seen.point.times(seen.weight))
    offset = offset.plus(seen.offset.times(seen.weight))
  }

  (point, offset) = (point.times(1.0 / weight), offset.times(1.0 / weight))
  var spread = Symmetric.even(50.0 * weight), with_x = Vector {}, with_y = Vector {}
  for seen in sightings {
    (from, change) = (seen.point.minus(point), seen.offset.minus(offset).times(seen.weight))
    spread = spread.plus(
      Symmetric { xx: from.x * from.x, xy: from.x * from.y, yy: from.y * from.y }.times(seen.weight)
    )
    (with_x, with_y) = (with_x.plus(from.times(change.x)), with_y.plus(from.times(change.y)))
  }

  (x_slope, y_slope) = (spread.solve(with_x) else Vector {}, spread.solve(with_y) else Vector {})
  centered = Pull {
    offset,
    per_x: Vector { x: x_slope.x, y: y_slope.x },
    per_y: Vector { x: x_slope.y, y: y_slope.y },
  }

  Pull { ..centered, offset: centered.at(point.times(-1.0)) }
}
