import browser
import ./drawing { draw_with_hint }
import ./facets
import ./paint
import ./reading { Hint, Reading }
import ./solids { Solid }

// Faces to lay over the wires, to show what a reading looks like.
pub data Cover { reading: Reading, opacity: F64 = 1.0 }

// A solid on a square canvas, which is painted again whenever one of these changes.
pub view Picture(
  solid: Solid,
  hint: Hint = 0,
  spin: F64 = 0.0,
  cover: Cover? = none,
  pixels: Int = 1100,
  ...canvas,
) {
  var pen: CanvasRenderingContext2D? = none

  task repaint {
    restart on @pen is none, solid, hint, spin, cover

    context = @pen else return
    corners = solid.corners(spin: spin)
    paint.clear(context)
    paint.wires(context, solid.mesh(), draw_with_hint(corners, hint))
    if cover is some(Cover { reading, opacity }) {
      paint.cover(context, facets.visible(solid.mesh(), corners, reading, hint.abs()), opacity)
    }
  }

  <canvas
    width={pixels}
    height={pixels}
    role="img"
    on.mount={@pen = element.get_context("2d")}
    ...
  ></canvas>
}
