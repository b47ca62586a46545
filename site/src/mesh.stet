// The shapes that the solids are built from.
import math { tau }
import ./reading { Reading }

pub data Vector { x: F64, y: F64, z: F64 }
pub Vector is vector

pub fn Vector.length(self) -> F64 { (@x * @x + @y * @y + @z * @z).sqrt() }

// `corners` are indexes, which run clockwise when the face is seen from outside. The two ends of a
// solid are marked, each with the reading in which it's the nearer one.
pub data Face { corners: List<Int>, mark: Reading? = none }

pub data Edge { from: Int, to: Int, mark: Reading? }

// A solid whose axis is z, with its amber end in front.
pub data Mesh { corners: List<Vector>, faces: List<Face>, edges: List<Edge> }

// Each corner with the one that follows it.
pub fn Face.sides(self) -> List<(Int, Int)> {
  List.filled_by(@corners.size, i => (@corners[i], @corners[(i + 1) % @corners.size]))
}

// The first `end_size` corners are the amber end, and the last `end_size` are the blue one.
fn with_ends(corners: [Vector], end_size: Int, walls: [Face]) -> Mesh {
  var faces: List<Face> = [
    Face { corners: List.filled_by(end_size, i => i), mark: :amber },
    Face { corners: List.filled_by(end_size, i => corners.size - 1 - i), mark: :blue },
  ]
  faces.extend(walls)
  reach = corners.map(corner => corner.length()).max() else panic("a solid has corners")
  Mesh { corners: corners.map(corner => corner / reach), edges: edges_of(faces), faces }
}

// Two faces share each edge. The marked faces come first, so an edge of theirs gets their mark.
fn edges_of(faces: [Face]) -> List<Edge> {
  var edges = List<Edge>()
  for face in faces {
    for (from, to) in face.sides() {
      if edges.any(edge => edge.from == to and edge.to == from) { continue }
      edges.push(Edge { from, to, mark: face.mark })
    }
  }

  edges
}

// A regular polygon, clockwise from the top. `turn` is how many sides' worth it's turned by.
pub fn polygon(sides: Int, radius: F64 = 1.0, turn: F64 = 0.0) -> List<(F64, F64)> {
  List.filled_by(sides, i => {
    angle = tau * (F64(i) + turn) / F64(sides)
    (radius * angle.sin(), -radius * angle.cos())
  })
}

fn layer(outline: [(F64, F64)], z: F64) -> List<Vector> {
  outline.map(((x, y)) => Vector { x, y, z })
}

// Two copies of a clockwise outline, joined corner to corner.
pub fn prism(outline: [(F64, F64)], length: F64) -> Mesh {
  n = outline.size
  corners = layer(outline, length / 2.0) + layer(outline, -length / 2.0)
  walls = List.filled_by(n, i => Face { corners: [(i + 1) % n, i, n + i, n + (i + 1) % n] })
  with_ends(corners, n, walls)
}

// Two polygons that are half a side out of step, joined by a band of triangles.
pub fn antiprism(n: Int, length: F64) -> Mesh {
  corners = layer(polygon(n), length / 2.0) + layer(polygon(n, turn: 0.5), -length / 2.0)
  var walls = List<Face>()
  for i in 0..n {
    next = (i + 1) % n
    walls.push(Face { corners: [next, i, n + i] })
    walls.push(Face { corners: [next, n + i, n + next] })
  }

  with_ends(corners, n, walls)
}

// Four layers of five corners, whose sizes and heights come from the golden ratio.
pub fn dodecahedron() -> Mesh {
  golden = (1.0 + F64(5).sqrt()) / 2.0
  corners = layer(polygon(5), (golden + 1.0) / 2.0)
    + layer(polygon(5, radius: golden), (golden - 1.0) / 2.0)
    + layer(polygon(5, radius: golden, turn: 0.5), (1.0 - golden) / 2.0)
    + layer(polygon(5, turn: 0.5), -(golden + 1.0) / 2.0)
  var walls = List<Face>()
  for i in 0..5 {
    next = (i + 1) % 5
    walls.push(Face { corners: [next, i, 5 + i, 10 + i, 5 + next] })
    walls.push(Face { corners: [5 + next, 10 + i, 15 + i, 15 + next, 10 + next] })
  }

  with_ends(corners, 5, walls)
}
