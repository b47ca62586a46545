import test_tabs { BrowserTab, css, role, wait }
import ./browsing { hold, open, open_with, ribbon }
import ./pixels { shows_cube_with }
import ./samples { me_and_jeff }

with test_tabs

test "the clock waits for the first key" {
  tab = open("/")
  tab.click("Measure me on the cube")
  wait(20s)
  expect tab.is_visible("Hold the key for the face that seems nearer") and tab.is_disabled("Pause")
  expect tab.texts(css(".count")) == ["Trial 1 of 10 · 0 flips"] and ribbon(tab) == []
}

test "one key counts for its reading, and neither or both count as undecided" {
  tab = open("/measure/cube")
  hold(tab, "left", 3100ms)
  wait(600ms)
  tab.key_down("right")
  wait(2s)
  hold(tab, "left", 1200ms)
  wait(2s)
  tab.press("escape")
  expect ribbon(tab)
    == ["amber 3.1", "undecided 0.6", "blue 2.0", "undecided 1.2", "blue 1.1", "blue 0.9"]
  expect tab.texts(css(".count")) == ["Trial 2 of 10 · 1 flip"]
}

test "the picture starts with no hint, and then leans against the favorite" {
  tab = open("/measure/cube")
  cube = role(:img, "A wire cube")
  expect shows_cube_with(tab, cube, 0)
  hold(tab, "left", 17s)
  expect shows_cube_with(tab, cube, 50) and not shows_cube_with(tab, cube, 0)
}

test "the picture glides to a trial's hint, and doesn't jump" {
  tab = open("/measure/cube")
  cube = role(:img, "A wire cube")
  hold(tab, "left", 8240ms)
  tab.press("escape")
  expect shows_cube_with(tab, cube, 12) and not shows_cube_with(tab, cube, 25)
}

test "a pause lasts until a key is pressed afresh" {
  tab = open("/measure/cube")
  tab.key_down("left")
  wait(2s)
  tab.click("Pause")
  tab.key_repeat("left")
  wait(5s)
  tab.key_up("left")
  wait(5s)
  expect tab.is_visible("Paused")
  hold(tab, "right", 1s)
  expect not tab.is_visible("Paused")
  tab.press("escape")
  expect ribbon(tab) == ["amber 2.0", "blue 1.0"]
}

test "letting go of one of two keys doesn't end a pause" {
  tab = open("/measure/cube")
  tab.key_down("left")
  wait(2s)
  tab.key_down("right")
  wait(1s)
  tab.press("escape")
  tab.key_up("left")
  wait(2s)
  expect tab.is_visible("Paused") and ribbon(tab) == ["amber 2.0", "undecided 1.0"]
}

test "a fresh press ends a pause, even if the other key is still down" {
  tab = open("/measure/cube")
  tab.key_down("left")
  wait(2s)
  tab.press("escape")
  wait(2s)
  hold(tab, "right", 500ms)
  wait(1s)
  tab.press("escape")
  expect ribbon(tab) == ["amber 2.0", "undecided 0.5", "amber 1.0"]
}

test "leaving the tab pauses the run, and forgets the key that was down" {
  tab = open("/measure/cube")
  tab.key_down("left")
  wait(2s)
  tab.hide()
  wait(2s)
  tab.show()
  wait(1s)
  expect tab.is_visible("Paused")
  hold(tab, "right", 1s)
  tab.press("escape")
  expect ribbon(tab) == ["amber 2.0", "blue 1.0"]
}

test "each question about leaving pauses the run again, and a key's repeat doesn't resume it" {
  tab = open("/measure/cube")
  tab.set_allowed(:dialogs, false)
  for key in ["left", "right"] {
    tab.key_down(key)
    wait(1100ms)
    tab.click("Gallery")
    tab.key_repeat(key)
    wait(1s)
  }

  expect tab.browser_messages().size == 2 and ribbon(tab) == ["amber 1.1", "blue 1.1"]
}

test "a run that has just finished is left with no question, and is kept" {
  set_time_limit(120s)
  tab = open("/measure/cube")
  hold(tab, "left", 80s)
  tab.click("Results")
  expect tab.texts(css("h1")) == ["Amber stayed your favorite."] and tab.browser_messages() == []
}

// Tabbing past the page's last control takes the focus out of the window, which stays in sight.
fn blur_window(tab: BrowserTab) { tab.press_in("Pause", "tab") }

test "a window that loses the focus pauses the run, and forgets the key that was down" {
  tab = open("/measure/cube")
  tab.key_down("left")
  wait(2100ms)
  blur_window(tab)
  wait(2s)
  expect tab.is_visible("Paused") and tab.attribute("Amber is nearer", "aria-pressed") == "false"
  tab.click(role(:img, "A wire cube"))
  wait(1s)
  expect tab.is_visible("Paused")
  hold(tab, "right", 1s)
  tab.press("escape")
  expect ribbon(tab) == ["amber 2.1", "blue 1.0"]
}

test "moving the focus within the page doesn't pause the run" {
  tab = open("/measure/cube")
  tab.key_down("left")
  tab.press_in("Amber is nearer", "tab")
  wait(1s)
  tab.press("escape")
  expect ribbon(tab) == ["amber 1.0"]
}

// `hide` also takes the focus, which pauses the run by itself, so this sends the event alone.
test "a change of visibility pauses the run, even with no loss of focus" {
  tab = open("/measure/cube")
  tab.key_down("right")
  wait(1s)
  tab.fire_event(css("html"), "visibilitychange")
  wait(1s)
  expect tab.is_visible("Paused") and ribbon(tab) == ["blue 1.0"]
}

test "a run pauses while its picture is lost, and then waits for a fresh press" {
  set_time_limit(120s)
  tab = open("/measure/cube")
  cube = role(:img, "A wire cube")
  hold(tab, "left", 1s)
  tab.fire_event(cube, "contextlost")
  expect tab.is_visible("Paused")
  hold(tab, "right", 1s)
  tab.key_down("j")
  wait(1s)
  expect tab.is_visible("Paused")
  tab.fire_event(cube, "contextrestored")
  tab.key_repeat("j")
  wait(1s)
  tab.key_up("j")
  expect tab.is_visible("Paused") and tab.texts(css(".count")) == ["Trial 1 of 10 · 0 flips"]
  hold(tab, "right", 81s)
  expect tab.texts(css("tbody tr"))[0] == "1 no hint 1,000 7,000 0"
}

test "a run doesn't begin while its picture is lost" {
  tab = open("/measure/cube")
  tab.fire_event(css("canvas"), "contextlost")
  hold(tab, "left", 1s)
  tab.click("Blue is nearer")
  expect tab.is_visible("Paused") and ribbon(tab) == []
  tab.fire_event(css("canvas"), "contextrestored")
  expect tab.is_visible("Hold the key for the face that seems nearer")
}

test "a browser's shortcut isn't an answer, and Command pauses the run" {
  tab = open("/measure/cube")
  tab.press("ctrl+j")
  expect tab.is_disabled("Pause")
  hold(tab, "f", 1s)
  tab.key_down("meta")
  expect tab.is_visible("Paused") and ribbon(tab) == ["amber 1.0"]
}

test "a shortcut doesn't hold the button that has the focus" {
  tab = open("/measure/cube")
  tab.press_in("Blue is nearer", each("alt+space", "ctrl+enter", "meta+space"))
  expect tab.is_disabled("Pause")
  tab.press("enter")
  expect tab.is_enabled("Pause")
}

test "a button counts for as long as it's held, and a right click isn't an answer" {
  tab = open("/measure/cube")
  tab.right_click("Amber is nearer")
  wait(1s)
  tab.hover("Blue is nearer")
  tab.pointer_down()
  wait(1300ms)
  tab.pointer_up()
  wait(400ms)
  tab.finger_down("Amber is nearer", 20.0, 20.0)
  wait(700ms)
  tab.press("escape")
  expect ribbon(tab) == ["blue 1.3", "undecided 0.4", "amber 0.7"]
}

test "the screen names the viewer who's being measured" {
  expect open_with(me_and_jeff(), "/measure/cube").texts(css(".whose")) == ["Jeff"]
}

test "on a sideways phone, the cube is at least 200 pixels tall, and clear of the controls" {
  tab = open("/measure/cube")
  tab.resize(844, 390)
  cube = role(:img, "A wire cube")
  box = tab.bounding_box(cube)
  expect box.y + box.height <= 390.0

  // Its top corner ends the blue face's left wire, and its bottom one the amber face's right wire.
  expect tab.color_at(cube, 0.377 * box.width, box.height / 2.0 - 100.0).a == 255
  expect tab.color_at(cube, 0.623 * box.width, box.height / 2.0 + 100.0).a == 255
  for control in tab.bounding_boxes(css(".key, .prompt, .progress > *")) {
    expect not control.overlaps(box)
  }
}
