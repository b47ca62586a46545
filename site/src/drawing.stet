// Flattens a solid's corners into dots. A dot has no depth, so whatever paints the dots can show
// no more of it than was mixed in here.
import ./reading { Hint, Reading, Strength, full_strength, hinted_reading }

// Every solid fits in a ball of this radius. Lengths are whole numbers, so that "the same drawing"
// can mean exactly that.
pub const radius = 10_000

// At full strength, the eye is this many radii from the solid's middle. At half strength it's
// twice as far, and with no hint it's infinitely far.
pub const nearest_eye = 4

// That distance, in the units of a corner's nearness times a strength.
const eye = nearest_eye * radius * full_strength

pub const brightest = radius * full_strength

pub type Coordinate = Int where -radius <= it <= radius

// x runs right, y runs down, and z runs toward the eye in the amber reading.
pub data Corner { x: Coordinate, y: Coordinate, z: Coordinate }

// A dot's `size` is `radius` if perspective leaves it as it is. Its `light` runs from -brightest to
// brightest, and is 0 if there's no shading.
pub data Dot { x: Int, y: Int, size: Int, light: Int }

// The two readings are two real solids, each the other's mirror image in the plane of the screen.
pub fn Corner.nearness(self, reading: Reading) -> Coordinate {
  if reading == :amber { @z } else { -@z }
}

fn project(corner: Corner, reading: Reading, strength: Strength) -> Dot {
  lift = corner.nearness(reading) * strength
  size = radius * eye / (eye - lift)
  Dot { x: corner.x * size / radius, y: corner.y * size / radius, size, light: lift }
}

pub fn draw(corners: [Corner], reading: Reading, strength: Strength) -> List<Dot> {
  corners.map(corner => project(corner, reading, strength))
}

pub fn draw_with_hint(corners: [Corner], hint: Hint) -> List<Dot> {
  claim if hint <= 0 { result == draw(corners, :amber, -hint) }
  claim if hint >= 0 { result == draw(corners, :blue, hint) }

  draw(corners, hinted_reading(hint), hint.abs())
}

// With no hint, both readings give the same drawing, which is the solid's plain shadow.
pub proof fn readings_match_without_a_hint(corners: [Corner]) {
  claim draw(corners, :amber, 0) == draw(corners, :blue, 0)
  claim draw(corners, :amber, 0)
    == corners.map(corner => Dot { x: corner.x, y: corner.y, size: radius, light: 0 })
}

// A hint never misleads. However weak it is, the nearer of two corners is brighter and no smaller.
pub proof fn hints_tell_the_truth(near: Corner, far: Corner, reading: Reading, strength: Strength) {
  require strength > 0 and near.nearness(reading) > far.nearness(reading)
  claim project(near, reading, strength).light > project(far, reading, strength).light
  claim project(near, reading, strength).size >= project(far, reading, strength).size

  smaller_divisor_gives_more(
    radius * eye,
    eye - near.nearness(reading) * strength,
    eye - far.nearness(reading) * strength,
  )
}

// That holds of the dots that are painted, and for the face that the hint is said to be toward.
pub proof fn hints_bring_their_face_forward(corners: [Corner], hint: Hint, near: Size, far: Size) {
  require near < corners.size and far < corners.size
  require (hint < 0 and corners[near].z > corners[far].z)
    or (hint > 0 and corners[near].z < corners[far].z)

  spec dots = draw_with_hint(corners, hint)
  claim dots[near].light > dots[far].light and dots[near].size >= dots[far].size

  hints_tell_the_truth(corners[near], corners[far], hinted_reading(hint), hint.abs())
}

proof fn smaller_divisor_gives_more(whole: Int, small: Int, large: Int) {
  require whole >= 0 and 0 < small <= large
  claim whole / small >= whole / large
}
