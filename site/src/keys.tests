import test_tabs { css, wait }
import ./browsing { hold, open, ribbon }

with test_tabs

test "one key counts for its reading, and neither or both count as undecided" {
  tab = open("/measure/cube")
  hold(tab, "left", 3100ms)
  wait(600ms)
  tab.key_down("right")
  wait(2s)
  hold(tab, "left", 1200ms)
  wait(2s)
  tab.press("escape")
  expect ribbon(tab)
    == ["amber 3.1", "undecided 0.6", "blue 2.0", "undecided 1.2", "blue 1.1", "blue 0.9"]
  expect tab.texts(css(".count")) == ["Trial 2 of 10 · 1 flip"]
}

test "a browser's shortcut isn't an answer, and Command pauses the run" {
  tab = open("/measure/cube")
  tab.press("ctrl+j")
  expect tab.is_disabled("Pause")
  hold(tab, "f", 1s)
  tab.key_down("meta")
  expect tab.is_visible("Paused") and ribbon(tab) == ["amber 1.0"]
}

test "a shortcut doesn't hold the button that has the focus" {
  tab = open("/measure/cube")
  tab.press_in("Blue is nearer", each("alt+space", "ctrl+enter", "meta+space"))
  expect tab.is_disabled("Pause")
  tab.press("enter")
  expect tab.is_enabled("Pause")
}

test "a button counts for as long as it's held, and a right click isn't an answer" {
  tab = open("/measure/cube")
  tab.right_click("Amber is nearer")
  wait(1s)
  tab.hover("Blue is nearer")
  tab.pointer_down()
  wait(1300ms)
  tab.pointer_up()
  wait(400ms)
  tab.finger_down("Amber is nearer", 20.0, 20.0)
  wait(700ms)
  tab.press("escape")
  expect ribbon(tab) == ["blue 1.3", "undecided 0.4", "amber 0.7"]
}

// A finger that's held down asks for the menu too.
test "an answer's button opens no menu, and so doesn't pause the run" {
  tab = open("/measure/cube")
  tab.key_down("left")
  tab.right_click("Amber is nearer")
  wait(1s)
  expect ribbon(tab) == ["amber 1.0"]
}
