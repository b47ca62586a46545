import test_tabs { css, role, wait }
import ./browsing { hold, open, open_with, ribbon }
import ./pixels { shows_cube_with }
import ./samples { me_and_jeff }

with test_tabs

test "the clock waits for the first key" {
  tab = open("/")
  tab.click("Measure me on the cube")
  wait(20s)
  expect tab.is_visible("Hold the key for the face that seems nearer") and tab.is_disabled("Pause")
  expect tab.texts(css(".count")) == ["Trial 1 of 10 · 0 flips"] and ribbon(tab) == []
}

test "the picture starts with no hint, and then leans against the favorite" {
  tab = open("/measure/cube")
  cube = role(:img, "A wire cube")
  expect shows_cube_with(tab, cube, 0)
  hold(tab, "left", 17s)
  expect shows_cube_with(tab, cube, 50) and not shows_cube_with(tab, cube, 0)
}

test "the picture glides to a trial's hint, and doesn't jump" {
  tab = open("/measure/cube")
  cube = role(:img, "A wire cube")
  hold(tab, "left", 8240ms)
  tab.press("escape")
  expect shows_cube_with(tab, cube, 12) and not shows_cube_with(tab, cube, 25)
}

test "the screen names the viewer who's being measured" {
  expect open_with(me_and_jeff(), "/measure/cube").texts(css(".whose")) == ["Jeff"]
}

test "on a sideways phone, the cube is at least 200 pixels tall, and clear of the controls" {
  tab = open("/measure/cube")
  tab.resize(844, 390)
  cube = role(:img, "A wire cube")
  box = tab.bounding_box(cube)
  expect box.y + box.height <= 390.0

  // Its top corner ends the blue face's left wire, and its bottom one the amber face's right wire.
  expect tab.color_at(cube, 0.377 * box.width, box.height / 2.0 - 100.0).a == 255
  expect tab.color_at(cube, 0.623 * box.width, box.height / 2.0 + 100.0).a == 255
  for control in tab.bounding_boxes(css(".key, .prompt, .progress > *")) {
    expect not control.overlaps(box)
  }
}
