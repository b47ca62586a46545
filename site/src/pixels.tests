// Reads a canvas back, for the page tests. A point is in the dots' units.
import test_tabs { BrowserTab, TestColor }
import ./drawing { draw_with_hint }
import ./mesh { Edge, Vector }
import ./reading { Hint }
import ./solids { Solid }

// A canvas that's meant to show `solid`. `side` is its width on the screen, in pixels.
pub data Canvas { tab: BrowserTab, target: Text, solid: Solid, side: F64 }

pub fn Canvas.new(tab: BrowserTab, target: Str, solid: Solid) -> Canvas {
  Canvas { tab, target, solid, side: tab.bounding_box(target).width }
}

// A canvas is 2.16 of the solid's radii across.
pub fn Canvas.color_at(self, point: Vector) -> TestColor {
  pixel = point * (@side / 21_600.0)
  @tab.color_at(@target, @side / 2.0 + pixel.x, @side / 2.0 + pixel.y)
}

pub fn points_of(solid: Solid, hint: Hint, spin: F64 = 0.0) -> List<Vector> {
  draw_with_hint(solid.corners(spin: spin), hint)
    .map(dot => Vector { x: F64(dot.x), y: F64(dot.y), z: 0.0 })
}

pub fn distance_to_wire(point: Vector, edge: Edge, points: [Vector]) -> F64 {
  (along, offset) = (points[edge.to] - points[edge.from], point - points[edge.from])
  share = (along.x * offset.x + along.y * offset.y) / along.length().powi(2)
  (offset - along * share.clamp(0.0, 1.0)).length()
}

// Whether a canvas has a wire at each of a solid's corners.
pub fn shows(tab: BrowserTab, target: Str, solid: Solid, hint: Hint) -> Bool {
  canvas = Canvas(tab, target, solid)
  points_of(solid, hint).all(point => {
    color = canvas.color_at(point)
    max(color.r, color.b) > 90
  })
}

// Whether a canvas has a cube with this hint, to within a few points. It looks for the top right
// corner of the amber face, which is at (0.266, -0.279, 0.923) radii, and goes by its brightness
// there. The perspective is worked out here, so as not to share a mistake with drawing.stet.
pub fn shows_cube_with(tab: BrowserTab, target: Str, hint: Int) -> Bool {
  lift = -0.923 * F64(hint) / 100.0
  corner = Vector { x: 2660.0, y: -2790.0, z: 0.0 } * (4.0 / (4.0 - lift))
  color = Canvas(tab, target, :cube).color_at(corner)

  // This amber's red is 209 at a lightness of 0.7, and rises by about 3.9 for each hundredth.
  F64(color.r).is_near(min(209.0 + 390.0 * 0.3 * lift, 255.0), 6.0)
}

pub fn row_of_pixels(tab: BrowserTab, target: Str) -> List<TestColor> {
  side = tab.bounding_box(target).width
  List.filled_by(100, i => tab.color_at(target, side * F64(i) / 100.0, side * 0.36))
}
