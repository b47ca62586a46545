// Importing a screen gives it its address.
import calls { CallError }
import ./gallery
import ./layout { Layout }
import ./measure
import ./results
import ./wall_clock { DeviceClock, WallClock }
import ./welcome

with WallClock = DeviceClock {}

view NotFound(error: CallError) at else in Layout {
  <title>"Not found"</title>
  <div class="empty">
    <h1>{error.message}</h1>
    <a class="button" href="/">"Back to the cube"</a>
  </div>
}
