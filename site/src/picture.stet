import browser
import ./drawing { draw_with_hint }
import ./paint
import ./reading { Hint }
import ./solids { Solid }

// A solid on a square canvas, which is painted again whenever one of these changes.
pub view Picture(solid: Solid, hint: Hint = 0, spin: F64 = 0.0, pixels: Int = 1100, ...canvas) {
  var pen: CanvasRenderingContext2D? = none

  task repaint {
    restart on @pen is none, solid, hint, spin

    if @pen is some(pen) {
      paint.clear(pen)
      paint.wires(pen, solid.mesh(), draw_with_hint(solid.corners(spin: spin), hint))
    }
  }

  <canvas
    width={pixels}
    height={pixels}
    role="img"
    on.mount={@pen = element.get_context("2d")}
    ...
  ></canvas>
}
