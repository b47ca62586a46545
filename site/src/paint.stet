// Paints dots on a canvas. It's given no depths, so it can't add a hint of its own.
import browser
import math { pi }
import ./crossings { Gap }
import ./drawing { Dot, brightest, radius }
import ./mesh { Mesh }
import ./reading { Reading }
import ./facets { Facet }

// Perspective can push a corner a little beyond the solid's radius.
const half_view = 1.08 * F64(radius)

// Half of a wire's thickness, as a share of a dot's size. A small picture needs bolder wires.
fn wire_radius(pixels: Int) -> F64 { 0.007 + 3.0 / F64(pixels) }

// The three colors are equally light, so that none of them stands out as nearer.
fn color(mark: Reading?, lightness: F64) -> Text {
  (chroma, hue) = match mark {
    some(:amber) => (0.18, 70)
    some(:blue) => (0.18, 240)
    none => (0.02, 260)
  }

  "oklch({lightness} {chroma * lightness} {hue})"
}

// Wipes a square canvas, and sets the pen to work in the dots' units.
pub fn clear(pen: CanvasRenderingContext2D) {
  side = F64(pen.canvas.width)
  pen.reset_transform()
  pen.clear_rect(0, 0, side, side)
  scale = side / 2.0 / half_view
  pen.set_transform(scale, 0, 0, scale, side / 2.0, side / 2.0)
}

pub fn wires(pen: CanvasRenderingContext2D, shape: Mesh, dots: [Dot], gaps: [Gap]) {
  pen.save()

  // A wire that covered another would be seen as nearer. This way, where two cross, they blend the
  // same whichever is painted first.
  pen.global_composite_operation = :lighten
  for face in shape.faces {
    if face.mark is none { continue }
    outline(pen, face.corners.map(i => dots[i]))
    pen.fill_style = color(face.mark, 0.27)
    pen.fill()
  }

  for edge in shape.edges {
    pen.save()
    for gap in gaps {
      if gap.far == edge { keep_clear_of(pen, dots[gap.near.from], dots[gap.near.to]) }
    }

    wire(pen, dots[edge.from], dots[edge.to], edge.mark)
    pen.restore()
  }

  pen.restore()
}

// Until the pen is restored, it stays off this wire, and a wire's thickness away on each side.
// Nothing is erased, so whatever is there already still shows.
fn keep_clear_of(pen: CanvasRenderingContext2D, from: Dot, to: Dot) {
  pen.begin_path()
  trace_wire(pen, from, to, 3.0 * wire_radius(pen.canvas.width))
  pen.rect(-half_view, -half_view, 2.0 * half_view, 2.0 * half_view)
  pen.clip(:evenodd)
}

fn outline(pen: CanvasRenderingContext2D, dots: [Dot]) {
  pen.begin_path()
  for dot in dots { pen.line_to(dot.x, dot.y) }
  pen.close_path()
}

// A line with round ends, which tapers and fades from one dot's size and light to the other's.
fn wire(pen: CanvasRenderingContext2D, from: Dot, to: Dot, mark: Reading?) {
  shading = pen.create_linear_gradient(from.x, from.y, to.x, to.y)
  shading.add_color_stop(0, color(mark, lightness_of(from)))
  shading.add_color_stop(1, color(mark, lightness_of(to)))
  pen.fill_style = shading

  pen.begin_path()
  trace_wire(pen, from, to, wire_radius(pen.canvas.width))
  pen.fill()
}

fn trace_wire(pen: CanvasRenderingContext2D, from: Dot, to: Dot, thickness: F64) {
  across = F64(to.y - from.y).atan2(F64(to.x - from.x)) + pi / 2.0
  pen.arc(from.x, from.y, thickness * F64(from.size), across, across + pi)
  pen.arc(to.x, to.y, thickness * F64(to.size), across - pi, across)
}

fn lightness_of(dot: Dot) -> F64 { 0.7 + 0.3 * F64(dot.light) / F64(brightest) }

// Covers the wires with faces. Unlike `wires`, this is meant to give the reading away.
pub fn cover(pen: CanvasRenderingContext2D, shown: [Facet]) {
  for facet in shown {
    outline(pen, facet.dots)
    pen.fill_style =
      color(facet.mark, (if facet.mark is none { 0.2 } else { 0.3 }) + 0.4 * facet.facing)
    pen.fill()
    for i, dot in facet.dots {
      wire(pen, dot, facet.dots[(i + 1) % facet.dots.size], facet.mark)
    }
  }
}
