// The faces that would show if a solid were opaque, which leaves it only one reading.
import ./drawing { Corner, Dot, draw }
import ./mesh { Face, Mesh }
import ./reading { Reading, Strength }

// `facing` is 1 for a face that's square on to the eye, and 0 for one that's edge on.
pub data Facet { dots: List<Dot>, mark: Reading?, facing: F64 }

// The faces that are turned toward the eye, in the order to paint them.
pub fn visible(
  shape: Mesh,
  corners: [Corner],
  reading: Reading,
  strength: Strength,
) -> List<Facet> {
  dots = draw(corners, reading, strength)

  // The blue reading is a mirror image, so its faces run the other way round.
  var faces = shape.faces.filter(face => (winding(face, dots) > 0) == (reading == :amber))

  // Nothing hides the near end, though a wall's middle may be nearer than its own.
  faces.sort_by(face => (face.mark == reading, nearness(face, corners, reading)))
  faces.map(face => Facet {
    dots: face.corners.map(i => dots[i]),
    mark: face.mark,
    facing: facing(face, corners),
  })
}

// Twice the face's area on the screen, which is positive if it runs clockwise there.
fn winding(face: Face, dots: [Dot]) -> Int {
  face.sides().sum(((a, b)) => dots[a].x * dots[b].y - dots[b].x * dots[a].y)
}

fn nearness(face: Face, corners: [Corner], reading: Reading) -> Int {
  face.corners.sum(i => Int(corners[i].nearness(reading))) / face.corners.size
}

// This finds the face's normal by Newell's method.
fn facing(face: Face, corners: [Corner]) -> F64 {
  var normal = mesh.Vector { x: 0.0, y: 0.0, z: 0.0 }
  for (from, to) in face.sides() {
    (a, b) = (corners[from], corners[to])
    normal.x += F64(a.y * b.z - a.z * b.y)
    normal.y += F64(a.z * b.x - a.x * b.z)
    normal.z += F64(a.x * b.y - a.y * b.x)
  }

  normal.z.abs() / normal.length()
}
