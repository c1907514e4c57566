const shape = Shape { width: 200, height: 150, channels: 1 }

const stretch = Pull {
  offset: Vector { x: 1.0, y: -2.0 },
  per_x: Vector { x: 0.01, y: 0.002 },
  per_y: Vector { x: -0.004, y: 0.02 },
}

fn stretched() -> Field {
  var field = Field.new(shape)
  for at in 0..field.nodes.size { field.nodes[at].offset = stretch.at(field.center(at)) }
  field
}

test "the cells cover each pixel once" (width: u8, height: u8) {
  field = Field.new(Shape { width: Int(width) + 1, height: Int(height) + 1, channels: 1 })
  areas = List.filled_by(field.nodes.size, at => field.cell(at).area)
  expect areas.sum(area => (area.right - area.left) * (area.bottom - area.top))
    == field.shape.width * field.shape.height
}

test "an even stretch is kept by doubling" {
  finer = stretched().doubled(Shape { ..shape, width: 401, height: 300 })
  for at, node in finer.nodes {
    expect node.offset.minus(stretch.at(finer.center(at).times(0.5)).times(2.0)).length() < 1e-9
  }
}

test "a node with no spring follows its neighbors" {
  var field = stretched()
  var springs = List.filled(field.nodes.size, Spring { stiffness: Symmetric.even(1e6) })
  (field.nodes[19].offset, springs[19]) = (Vector.of(4, 4), Spring {})
  field.relax(springs)
  expect field.nodes[19].offset.minus(stretch.at(field.center(19))).length() < 0.01
}

test "a trend recovers an even stretch" {
  field = stretched()
  sightings = List.filled_by(field.nodes.size, at => {
    Sighting { point: field.center(at), offset: field.nodes[at].offset, weight: 1.0 }
  })

  far = Vector.of(200, 150)
  expect trend(sightings).at(far).minus(stretch.at(far)).length() < 0.05
}

test "shading ignores a node that isn't trusted" {
  var field = Field.new(shape)
  field.nodes[19] = Node { shade: [2.5; 4], trust: 0.0 }
  expect field.shade_near(19, 1) == [1.0; 4]
}
