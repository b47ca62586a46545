import browser
import ./crossings { gaps_in }
import ./drawing { draw_with_hint }
import ./facets
import ./paint
import ./reading { Hint, Reading }
import ./solids { Solid }

// A solid on a square canvas, which is painted again whenever one of these changes. With
// `opaque`, its faces are filled in as that reading has them. With `has_gaps`, the farther wire is
// broken wherever two cross. `on.picture_lost` is sent true when the browser loses the picture, as
// when its graphics restart, and false when it's back.
pub view Picture(
  solid: Solid,
  hint: Hint = 0,
  spin: F64 = 0.0,
  opaque: Reading? = none,
  has_gaps: Bool = false,
  pixels: Int = 1100,
  on.picture_lost: Bool,
  ...canvas,
) {
  var pen: CanvasRenderingContext2D? = none
  var restorations = 0

  fn connect(canvas: HTMLCanvasElement) {
    @pen = canvas.get_context("2d")
    canvas.on_contextlost(_ => on.picture_lost(true))
    canvas.on_contextrestored(_ => {
      @restorations += 1
      on.picture_lost(false)
    })
  }

  task repaint {
    restart on @pen is none, @restorations, solid, hint, spin, opaque, has_gaps

    context = @pen else return
    corners = solid.corners(spin: spin)
    dots = draw_with_hint(corners, hint)
    gaps = if has_gaps { gaps_in(solid.mesh().edges, dots) } else { [] }
    paint.clear(context)
    paint.wires(context, solid.mesh(), dots, gaps)
    if opaque is some(reading) {
      paint.cover(context, facets.visible(solid.mesh(), corners, reading, hint.abs()))
    }
  }

  <canvas width={pixels} height={pixels} role="img" on.mount={connect(element)} ...></canvas>
}
