import browser
import ./drawing { draw_with_hint }
import ./facets
import ./paint
import ./reading { Hint, Reading }
import ./solids { Solid }

// A solid on a square canvas, which is painted again whenever one of these changes. With
// `opaque`, its faces are filled in as that reading has them.
pub view Picture(
  solid: Solid,
  hint: Hint = 0,
  spin: F64 = 0.0,
  opaque: Reading? = none,
  pixels: Int = 1100,
  ...canvas,
) {
  var pen: CanvasRenderingContext2D? = none

  task repaint {
    restart on @pen is none, solid, hint, spin, opaque

    context = @pen else return
    corners = solid.corners(spin: spin)
    paint.clear(context)
    paint.wires(context, solid.mesh(), draw_with_hint(corners, hint))
    if opaque is some(reading) {
      paint.cover(context, facets.visible(solid.mesh(), corners, reading, hint.abs()))
    }
  }

  <canvas
    width={pixels}
    height={pixels}
    role="img"
    on.mount={@pen = element.get_context("2d")}
    ...
  ></canvas>
}
