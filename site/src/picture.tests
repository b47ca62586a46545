import test_tabs { css, role, wait }
import ./browsing { open, open_after }
import ./pixels { row_of_pixels, shows }
import ./samples { balanced_at }

with test_tabs

test "a run is made on the solid that was chosen" {
  solid = each(Solid.all)
  expect shows(open("/measure/{solid.name}"), css(".stage canvas"), solid, 0)
}

test "the results, the gallery and a close-up each draw the solid that they name" {
  set_time_limit(120s)
  tab = open_after([(:star, balanced_at(20))], "/results")
  expect shows(tab, css(".summary canvas"), :star, 20)
  tab.click("See your gallery")
  for solid in Solid.all {
    expect shows(tab, role(:img, "A wire {solid.name}"), solid, 20)
  }

  tab.click("Look closer at the tent")
  wait(1s)
  expect shows(tab, role(:img, "The tent, close up"), :tent, 20)
}

test "in a trial with no hint, the picture is the same whichever key is held" {
  tab = open("/measure/cube")
  before = row_of_pixels(tab, css(".stage canvas"))
  tab.key_down(each("left", "right"))
  wait(2s)
  expect row_of_pixels(tab, css(".stage canvas")) == before and before.any(color => color.r > 150)
}
