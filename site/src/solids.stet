// The six solids, and how each is turned toward the viewer.
import ./drawing { Coordinate, Corner, radius }
import ./mesh { Mesh, Vector }

// At rest, a solid's amber end points `left` degrees to the left and `down` degrees down. The
// angles keep corners and edges from lining up by accident, which makes a drawing look flat.
pub table Solid | title: Str     | left: F64 | down: F64 {
  cube          | "Cube"         | 26.0      | 20.0
  staircase     | "Staircase"    | 27.0      | 24.0
  tent          | "Tent"         | 52.0      | 23.0
  octahedron    | "Octahedron"   | 56.0      | 26.0
  star          | "Star"         | 27.0      | 18.0
  dodecahedron  | "Dodecahedron" | 11.0      | 8.0
}

const meshes: List<Mesh> = Solid.all.map(build)

pub fn Solid.mesh(self) -> read Mesh { meshes[Int(self)] }

fn build(solid: Solid) -> Mesh {
  match solid {
    :cube => mesh.prism([(-1.0, -1.0), (1.0, -1.0), (1.0, 1.0), (-1.0, 1.0)], 2.0)
    :staircase => mesh.prism(stairs_outline(), 3.0)
    :tent => mesh.prism(mesh.polygon(3), 1.8)
    :octahedron => mesh.antiprism(3, F64(2).sqrt())
    :star => mesh.prism(star_outline(), 0.7)
    :dodecahedron => mesh.dodecahedron()
  }
}

// Three steps that go down to the right.
fn stairs_outline() -> List<(F64, F64)> {
  var outline: List<(F64, F64)> = [(1.5, 1.5), (-1.5, 1.5)]
  for top in [-1.5, -0.5, 0.5] { outline.extend([(top, top), (top + 1.0, top)]) }
  outline
}

fn star_outline() -> List<(F64, F64)> {
  points = mesh.polygon(5)
  notches = mesh.polygon(5, radius: 0.55, turn: 0.5)
  List.filled_by(10, i => if i % 2 == 0 { points[i / 2] } else { notches[i / 2] })
}

// The solid's corners once it has spun by `spin` radians. It spins about its own axis, so the amber
// end stays on the left and the blue end on the right.
pub fn Solid.corners(self, spin: F64 = 0.0) -> List<Corner> {
  @mesh().corners.map(corner => {
    (x, y) = turned(corner.x, corner.y, spin)
    (screen_x, z) = turned(x, corner.z, @left.to_radians())
    (depth, screen_y) = turned(z, y, @down.to_radians())
    Corner { x: coordinate(screen_x), y: coordinate(screen_y), z: coordinate(depth) }
  })
}

fn turned(a: F64, b: F64, angle: F64) -> (F64, F64) {
  (a * angle.cos() - b * angle.sin(), a * angle.sin() + b * angle.cos())
}

fn coordinate(radii: F64) -> Coordinate {
  (radii * F64(radius)).round().to_int_clamped(-radius, radius)
}
