import ./pixels { distance_to_wire }
import ./reading { Reading }

test "each solid has the corners, edges and faces that it should" {
  counts = Solid.all.map(solid => {
    shape = solid.mesh()
    (shape.corners.size, shape.edges.size, shape.faces.size)
  })

  expect counts == [(8, 12, 6), (16, 24, 10), (6, 9, 5), (6, 12, 8), (20, 30, 12), (20, 30, 12)]
}

test "the faces close up, and all run the same way round" (solid: Solid) {
  sides = solid.mesh().faces.flat_map(face => face.sides())
  for (from, to) in sides { expect sides.count(side => side == (to, from)) == 1 }
}

test "a regular solid's edges are all one length" {
  shape = each(Solid.cube, Solid.octahedron, Solid.dodecahedron).mesh()
  lengths = shape.edges.map(edge => (shape.corners[edge.from] - shape.corners[edge.to]).length())
  expect lengths.all(length => length.is_near(lengths[0], 1e-9))
}

test "just the edges round a marked face have its mark" (solid: Solid, reading: Reading) {
  end = marked(solid, reading)
  for edge in solid.mesh().edges {
    expect (edge.mark == reading) == (end.has(edge.from) and end.has(edge.to))
  }
}

fn marked(solid: Solid, mark: Reading) -> List<Int> {
  solid.mesh().faces.filter(face => face.mark == mark).flat_map(face => face.corners)
}

test "however a solid spins, amber is on the left and each reading's face is nearer" (
  solid: Solid,
  degrees: u16,
) {
  corners = solid.corners(spin: F64(degrees).to_radians())
  amber = marked(solid, :amber).map(i => corners[i])
  blue = marked(solid, :blue).map(i => corners[i])
  expect amber.sum(corner => Int(corner.x)) < blue.sum(corner => Int(corner.x))
  expect nearness(amber, :amber) > nearness(blue, :amber)
  expect nearness(blue, :blue) > nearness(amber, :blue)
}

fn nearness(corners: [Corner], reading: Reading) -> Int {
  corners.sum(corner => Int(corner.nearness(reading)))
}

test "at rest, no corner lies on an edge that it doesn't belong to" (solid: Solid) {
  points = solid.corners().map(corner => Vector { x: F64(corner.x), y: F64(corner.y), z: 0.0 })
  for edge in solid.mesh().edges {
    for i, point in points {
      if i == edge.from or i == edge.to { continue }
      expect distance_to_wire(point, edge, points) > 500.0
    }
  }
}
