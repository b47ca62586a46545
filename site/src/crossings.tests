import ./drawing { Corner, draw_with_hint }
import ./mesh { Vector }
import ./reading { Hint, hinted_reading }
import ./solids { Solid }

fn gaps_of(solid: Solid, hint: Hint, degrees: Int = 0) -> List<Gap> {
  corners = solid.corners(spin: F64(degrees).to_radians())
  gaps_in(solid.mesh().edges, draw_with_hint(corners, hint))
}

// The color of the broken wire at each gap.
fn broken(solid: Solid, hint: Hint) -> Text {
  gaps_of(solid, hint).map(gap => gap.far.mark?.name else "gray").sorted().join(" ")
}

expect broken(:cube, 11) == "amber amber"
expect broken(:cube, each(-1, -40, -100)) == "blue blue"
expect broken(:tent, 11) == "amber"
expect broken(:tent, -11) == "gray"
expect broken(:octahedron, 11) == "amber amber gray gray gray gray"
expect broken(:octahedron, -11) == "blue blue gray gray gray gray"
expect broken(:star, 11) == "amber amber amber amber"
expect broken(:staircase, 11) == "amber amber gray gray gray gray"
expect broken(:dodecahedron, 11) == "amber amber amber amber gray gray"

test "with no hint, no wire is behind another" (solid: Solid, degrees: u16) {
  expect gaps_of(solid, 0, degrees: degrees).is_empty()
}

test "through a whole turn, the hinted face is never broken" {
  (solid, hint) = (each(Solid.all), each(-40, 40))
  for degrees in 0..360 {
    gaps = gaps_of(solid, hint, degrees: degrees)
    expect gaps.all(gap => gap.far.mark != hinted_reading(hint))
  }
}

// The gaps between a wire that slopes steeply toward the eye and a level one at this depth, each
// given by its broken wire.
fn broken_beside_slope(depth: Int, hint: Hint) -> List<Int> {
  corners = [
    Corner { x: -4000, y: 0, z: -9000 },
    Corner { x: 4000, y: 0, z: 9000 },
    Corner { x: 0, y: -4000, z: depth },
    Corner { x: 0, y: 4000, z: depth },
  ]
  edges = [Edge { from: 0, to: 1, mark: none }, Edge { from: 2, to: 3, mark: none }]
  gaps_in(edges, draw_with_hint(corners, hint)).map(gap => gap.far.from)
}

test "depth is judged at the crossing itself, however strong the perspective" {
  // The slope's middle is at a depth of 0, but it isn't drawn halfway along.
  strength = each(1, 100)
  expect broken_beside_slope(20, -strength) == [0] and broken_beside_slope(-20, -strength) == [2]
  expect broken_beside_slope(20, strength) == [2] and broken_beside_slope(-20, strength) == [0]
}

fn volume(a: Vector, b: Vector, c: Vector) -> F64 {
  a.x * (b.y * c.z - b.z * c.y) + a.y * (b.z * c.x - b.x * c.z) + a.z * (b.x * c.y - b.y * c.x)
}

// A slow model, which works in space and has no dots. It follows the line of sight that touches
// both edges' lines, and gives how far along `edge` that is, from 0 to 1, and how far from the eye.
fn sight(from_eye: [Vector], edge: Edge, other: Edge) -> (F64, F64) {
  (from, to) = (from_eye[edge.from], from_eye[edge.to])
  (a, b) = (from_eye[other.from], from_eye[other.to])
  share = volume(a, b, from) / volume(a, b, from - to)
  (share, (from + (to - from) * share).length())
}

// How far a corner is from the plane through the eye and an edge.
fn clearance(from_eye: [Vector], corner: Int, edge: Edge) -> F64 {
  (a, b) = (from_eye[edge.from], from_eye[edge.to])
  normal = Vector { x: a.y * b.z - a.z * b.y, y: a.z * b.x - a.x * b.z, z: a.x * b.y - a.y * b.x }
  volume(a, b, from_eye[corner]).abs() / normal.length()
}

fn expect_same_as_model(solid: Solid, hint: Hint, degrees: Int) {
  eye = 4.0 * 10_000.0 * 100.0 / F64(hint.abs())
  from_eye = solid.corners(spin: F64(degrees).to_radians()).map(corner => Vector {
    x: F64(corner.x),
    y: F64(corner.y),
    z: F64(if hint < 0 { corner.z } else { -corner.z }) - eye,
  })

  gaps = gaps_of(solid, hint, degrees: degrees)
  for far in solid.mesh().edges {
    for near in solid.mesh().edges {
      found = gaps.count(gap => gap == Gap { far, near })
      if [far.from, far.to].any(corner => corner == near.from or corner == near.to) {
        expect found == 0
        continue
      }

      // Dots are rounded, so a corner within a fiftieth of a wire's thickness may be on either
      // side.
      ends = [(far.from, near), (far.to, near), (near.from, far), (near.to, far)]
      if ends.any(((corner, edge)) => clearance(from_eye, corner, edge) < 4.0) { continue }

      (far_share, far_distance) = sight(from_eye, far, near)
      (near_share, near_distance) = sight(from_eye, near, far)
      is_behind = 0.0 < far_share < 1.0 and 0.0 < near_share < 1.0 and far_distance > near_distance
      expect found == if is_behind { 1 } else { 0 }
    }
  }
}

test "at rest, the gaps are where an eye would see one wire behind another" (solid: Solid) {
  for strength in 1..=100 {
    for hint in [-strength, strength] { expect_same_as_model(solid, hint, 0) }
  }
}

test "and so they are as a solid spins" (solid: Solid, hint: Hint, degrees: u16) {
  if hint != 0 { expect_same_as_model(solid, hint, degrees) }
}
