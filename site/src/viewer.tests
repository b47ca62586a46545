// Steps that the page tests share.
import test_tabs { BrowserTab, open_tab, wait }

// Few frames make a test quick, and show that the timing doesn't depend on them.
pub fn open(address: Str) -> BrowserTab {
  tab = open_tab(address)
  tab.set_frame_rate(4)
  tab
}

pub fn hold(tab: BrowserTab, key: Str, time: Duration) {
  tab.key_down(key)
  wait(time)
  tab.key_up(key)
}

// Whether a canvas has a cube with this hint, to within a few points. It looks for the top right
// corner of the amber face, which is at (0.266, -0.279, 0.923) radii, and goes by its brightness
// there.
pub fn shows_cube_with(tab: BrowserTab, canvas: Str, hint: Int) -> Bool {
  lift = -0.923 * F64(hint) / 100.0
  half = tab.bounding_box(canvas).width / 2.0
  reach = half / 1.08 * 4.0 / (4.0 - lift)
  color = tab.color_at(canvas, half + 0.266 * reach, half - 0.279 * reach)

  // This amber's red is 209 at a lightness of 0.7, and rises by about 3.9 for each hundredth.
  F64(color.r).is_near(min(209.0 + 390.0 * 0.3 * lift, 255.0), 6.0)
}
