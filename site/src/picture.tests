import test_tabs { BrowserTab, TestColor, css, role, wait }
import ./browsing { open, open_after }
import ./samples { balanced_at }

with test_tabs

// Whether a canvas has a wire at each of a solid's corners.
fn shows(tab: BrowserTab, canvas: Str, solid: Solid, hint: Hint) -> Bool {
  half = tab.bounding_box(canvas).width / 2.0
  scale = half / 10_800.0
  draw_with_hint(solid.corners(), hint).all(dot => {
    color = tab.color_at(canvas, half + scale * F64(dot.x), half + scale * F64(dot.y))
    max(color.r, color.b) > 90
  })
}

test "a run is made on the solid that was chosen" {
  solid = each(Solid.all)
  expect shows(open("/measure/{solid.name}"), css(".stage canvas"), solid, 0)
}

test "the results, the gallery and a close-up each draw the solid that they name" {
  set_time_limit(120s)
  tab = open_after([(:star, balanced_at(20))], "/results")
  expect shows(tab, css(".summary canvas"), :star, 20)
  tab.click("See your gallery")
  for solid in Solid.all {
    expect shows(tab, role(:img, "A wire {solid.name}"), solid, 20)
  }

  tab.click("Look closer at the tent")
  wait(1s)
  expect shows(tab, role(:img, "The tent, close up"), :tent, 20)
}

fn row_of_pixels(tab: BrowserTab, canvas: Str) -> List<TestColor> {
  side = tab.bounding_box(canvas).width
  List.filled_by(100, i => tab.color_at(canvas, side * F64(i) / 100.0, side * 0.36))
}

test "in a trial with no hint, the picture is the same whichever key is held" {
  tab = open("/measure/cube")
  before = row_of_pixels(tab, css(".stage canvas"))
  tab.key_down(each("left", "right"))
  wait(2s)
  expect row_of_pixels(tab, css(".stage canvas")) == before and before.any(color => color.r > 150)
}
